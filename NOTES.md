# Notes

## Open questions
None.

## Rules that must always hold
1. The town is never on unfinished track.
2. Every tonne is in the hold, or has paid the exact price of a finished section, a finished job or
   the job in hand. Ore is never owed.
3. A crew turns home when its predicted safe time runs short, and never runs out of air, whatever
   I build.
4. The forecast comes true: the sun that it shows is the sun that I get, and I can linger for as
   long as it says. It counts the job in hand and its effects, and no job that might be ordered.
5. The sun moves as Mercury's spin and orbit make it move, backing up only around perihelion.
6. Every double sunrise is celebrated in the log, once, and nothing else is taken for one. It goes
   by the spot where the town ends the hour, however it got there, and needs all of these:
   - The sun comes up on the town in that hour.
   - On that spot, the sun was down an hour before.
   - On that spot, it had already been up, within the last 16 days.
   - The town hasn't yet had a double sunrise from this backing up of the sun.
7. If I stand for as long as "Linger N, then run" says and then press `r`, the town gets back into
   the night and stays there for 24 hours, or finishes its lap, unharmed and with no more orders.
   A rim's shadow isn't night. N is the last hour at which that works. I'm never told to run if
   the night would come to the town anyway before it overheats.
8. The log says "Wait for it..." just when the sun sets on the town and the last two conditions of
   rule 6 hold. If I then stand there, I get a double sunrise, so long as the town survives.
9. An order never takes ore that the track needs to reach the next lode.
10. A job takes effect once, and only after all its hours.
11. A crew that sets out by itself costs and does just what it would if I'd pressed `c` then.
12. On any map, a town that empties every ordinary lode and spends only spare ore is never stranded
    for want of ore.
13. Harm never comes within 36 hours of my plan ("in 35h" or less on the strip) without the game
    dropping to its slowest pace, whether time brought it or any order did, on the bridge or in the
    workshop. A paused game stays paused. A faster pace that I choose while harm is that near
    stands, until the next 36 hours have been clear and harm comes near again.
14. Asking to quit and then declining, by Esc, Enter or Space, leaves the game as it was. I'm back
    on the page where I pressed `q`, even if the terminal was too small meanwhile. The log keeps its
    place, unless a small terminal has hidden it.

## Other rules
These add to what SPEC.md and README.md say.

### The town and the sun
- A town that's wrecked as it reaches the finish has lost.
- The sun is up when its top edge clears the skyline. Power and heat follow how much of the disc
  shows and how near Mercury is to the sun, and a high sun heats more.
- Speed costs more power for each km. On a low battery the town slows, and life support comes first.

### Lodes
- The town digs whenever it's stopped on a lode, by the schedule or at speed 0. A stop's hours pass
  even with no power, and then the town resumes its set speed. A ★ stop ends with its ore too, even
  before the second sunrise.
- An ordinary lode's margin over the price of its track, counting the sections at both ends, is
  drawn from 10% to 60%. On a rare map, such as 455,609, one lode just before a ★ has less.

### Crews
- A crew uses air three times as fast when it works in the sun. It waits at the railhead if there's
  no ore, and goes out again only when it's sent. Every crew turns home within an hour of the
  track's completion.
- A section is paid for when it's finished, and isn't worked on unless the hold has its price.
- A safe time isn't a countdown, and can fall by more than a day in one hour as the railhead leaves
  a shadow. It counts the drive out as work at the railhead. A crew that shows up to 3 hours may
  turn home in an hour when another crew finishes a section.
- Auto crews are off when a game begins, and only `C` on the bridge turns them on or off. The key
  sends nobody. While they're on, the crews' heading reads "Crew (auto)".
- An auto crew sets out after any job that's finished in that hour, even if it has only just come
  home, but not once the game has ended. The battery's 30% is judged before the crew's 6% is taken.

### The forecast
- It looks 16 days ahead, and as far as it takes for the time to linger. It counts the crews that
  are out, and none that `c` might send.
- The time to linger considers only `r`, and only runs that reach the night or the finish within 16
  days. A run that gains less than its day of night is "no clean escape", even if it would put off
  the harm, or if another speed or crew would save the town.

### The workshop
- Spare ore goes by the first ordinary lode beyond the town, or the finish if there's none, and
  assumes that I'll dig that lode.
- A refused order shows the first reason that applies: the workshop is busy, the part is already
  fitted or the hull is whole, or there's too little spare ore. The reason stays until the next
  digit or `x`, or until the workshop closes.
- Cancelling a job loses its hours. With no job in hand, `x` does nothing.
- A job waits unless the hour begins with its 0.5% beyond life support and any digging. It never
  holds the town back, and `r` doesn't cancel it.
- A job takes effect at the very end of its last hour, after that hour's harm and score, unless the
  town is wrecked.
- Drills shorten any stop that would outlast its ore. Panels add their 50% before rounding.

### The log
- At a sunset with no "Wait for it...", it says that a rim hides the sun, or else that we have
  outrun it.
- When a stop's last hour passes, it gives the ore that's then left in the lode.
- `C` logs "Auto crews on." or "Auto crews off." An auto crew is reported as it is for `c`, and
  nothing is said if nobody can go.
- It reports each job that's ordered, cancelled or finished, and none that's refused. It doesn't
  warn of an order that leaves too little for the next section.
- Besides a double sunrise, it celebrates only the finish.

### The screen
- The town in the picture grows at 2, 4 and 8 homes. Both endings show the score and the homes.
- Beyond either end of the lap, the side view shows the rims, shadows and lodes that are there.
- Red marks danger: under 6 hours until the last chance to run or a standing town's blackout, no
  clean escape, planned harm within 36 hours, power under 20%, heat over 80%, a hull that's being
  harmed, a town with no track or power, too little ore for the next section or to reach the next
  lode, and the log's warnings.
- The game waits behind the help, the log, the workshop and a terminal that's too small.
- Nothing is saved, so from a game's first hour until its end, `q` asks before it quits, on a screen
  of any size. Ctrl-C quits without asking.
