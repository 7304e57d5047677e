# Town of the Double Sunrise

This is a terminal game about a town on rails, which has to stay in Mercury's twilight. Sunlight
charges its battery but heats it, and darkness cools it while the battery runs down. You set its
speed, send crews to lay track and stop to dig the ore that pays for it, while crater rims cast long
shadows and the sun changes pace.

You win by making one lap of the equator, which takes about ten minutes at the middle pace. You lose
if overheating and blackouts wreck the hull. Each km scores 1 for every home in the town, and each
double sunrise scores 1,000 for every home.

## A first game
You need a terminal of at least 80 by 24. Leave out `--map` to get a random map.

    stet build
    tmp/main --map 20

1. The game opens on its help. Press Enter to go to the main screen, the bridge, where it's paused.
2. Press `c` to send a crew, `r` to run at top speed, and `m` to schedule a stop at the first lode.
3. Press `.` 15 times, to pass 15 hours. At 80 by 24, you'll see this:

```
Town of the Double Sunrise                 122 of 15,330 km  Day 1 15:00  PAUSED
·                   ·            ·      .               .           ·
                       ·    ▖  ▟▙ ▗ ·             ·    ·      ▁▇▁    ▄
  ·            ·            ▙▟████▙▄        .          A>    ▃███▃ ▂▇█▇▂  ·
                   .   ═════OoOoOoOo═══════════════════
▒▒▒▒▒▒▒▒▒▒▒▒▒▒▒▒▒▒▒▒▒              ┃                            ░░░░░
 dawn moves 4.2 km/h               ◆ Munch                            ◆ Zola
Power ████████░░░░░░ 56%   Heat ░░░░░░░░░░░░░░ 0%    Hull ██████████████ 100%
Speed 10 km/h mining       Ore  222 t, section 4 t   Track ahead 198 km
Score 122     1 home       133 t spare               no job
Linger 36h, then run                                       Plan: blackout in 69h
If stay ◆◆◆░░░▒▒▓▓████████r████!!!!!!!!!!!!!!!!!!!!!!!!!
On plan ◆◆◆░░░▒▒▒░░··············xxxxxxxxx!!!!!!!!!!!!!!!!!!!!!!!!!!!░░░░░░░░░░░
  power ▄▄▄▄▄▄▄▅▅▅▅▅▅▄▄▄▄▄▃▃▃▃▂▂▂▂▂▂▂▂▁▁▁▁!!!!!!!!!!!!!!!!!!!!!!!!!!!▁▁▁▁▁▁▁▁▁▁▁
   heat ▁▁▁▁▁▁▁▁▁▁▁▁▁▁▁▁▁▁▁▁▁▁▁▁▁▁▁▁▁▁▁▁▁▁▁▁▁▁▁▁▁▁▁▁▁▁▁▁▁▁▁▁▁▁▁▁▁▁▁▁▁▁▁▁▁▁▁▁▁▁▁▁
        └now────────└1d─────────└2d─────────└3d─────────└4d─────────└5d─────────
  Lode            Away    Ore  Rate  Stop     Crew
> Munch           0 km  228 t  15/h  16h      Ada  laying     198 km  safe 80h
  Zola          356 km  302 t  20/h  pass     Bepi home, c sends
  Sor Juana     803 km  211 t  23/h  pass     Cleo home, c sends
Day 1 00:00   Ada's crew sets out.
Day 1 05:00   We have outrun the sun.
Day 1 13:00   Drills down at Munch.
←→ speed c/C crew ↑↓ lode m stop +- hours w workshop Space pause 123 pace ? help
```

The town has outrun the sun, and is digging at Munch while Ada's crew lays track. The strip in the
middle forecasts the days ahead, if you stay where you are and if you keep to your present orders.
The town could stand here for 36 hours, until the `r`. On its present plan it will reach the end of
the track (`x`) and black out (`!`), so press ← a few times to slow down, and watch the plan change.
Space then lets time run, and `?` explains the strip's other marks.

## How to play
| Key | What it does |
|-|-|
| ← → | Set the speed, from 0 to 10 km/h |
| `s`, `r` | Stand still, or run at top speed and cancel every stop |
| `c` | Send the first crew that's home, for 6% of the battery |
| `C` | Turn auto crews on or off |
| ↑ ↓ | Choose a lode |
| `m`, `+` `-` | Schedule or cancel a stop there, and change its hours |
| `w` | Open the workshop, where `1` to `5` order a job and `x` cancels it |
| Space, `1` `2` `3`, `.` | Pause, set the pace, or pass one hour |
| `l`, `?`, `q` | The log, the help, and quit |

**Track.** The town rolls only on finished track. A section is 10 km long, and costs 4 t of ore on a
plain, 5 t on a crater's floor and 14 t through a rim. A crew lays track until its safe time runs
out, and then comes home by itself.

**Auto crews.** While they're on, the first crew that's home sets out at the end of each hour, as if
you'd pressed `c`, so long as the battery has at least 30%, the hold has the next section's price
and there's less than 900 km of track ahead. The forecast counts those crews.

**Lingering.** "Then run" means that pressing `r` at that hour takes the town back into the night
for a whole day, or to the finish, unharmed. If no run would work from the daylight that would
overheat the town, the strip says "no clean escape". A town that's still in the night may yet gain
time by leaving sooner.

**The ★ lodes.** Near days 23 and 111 the sun stops and backs up. The two ★ lodes mark places where
a waiting town sees it rise, set and rise again, which is a double sunrise. Get there a week before
with a full battery, press `s`, and dig while you wait. A town with more than one home may black out
between the two sunrises, so watch the forecast. The ordinary lodes, which have no ★, hold enough to
pay for the track.

**The workshop.** Ore that the track doesn't need in order to reach the next ordinary lode is spare,
and the workshop can spend it. It takes one job at a time, and works only while the town isn't
moving, for 0.5% of the battery an hour. The town begins with one home.

| Key | Job | Ore | Hours | Effect |
|-|-|-|-|-|
| `1` | Patch | 40 t | 8 | Adds 10 points to the hull, up to 100% |
| `2` | Tanks | 100 t | 24 | Crews sent afterward carry air for 225 hours, and not 150 |
| `3` | Drills | 150 t | 24 | Every lode's rate doubles, for the same power |
| `4` | Panels | 200 t | 36 | Sunlight gives 50% more power, and no more heat |
| `5` | Home | 150 t | 24 | Adds a home, which takes another 0.05% of the battery each hour |

## What's proved
The compiler proves these rules for every map and every way of playing. The proofs take the sky and
the other basics in the next section as given, and stop short of the keys and the screen. Some
indexes and arithmetic are checked at run time, and the proofs are about the calls that pass those
checks.

- **Track.** The town is never on unfinished track, never backs up and never exceeds its set speed.
- **Ore.** Every tonne that's dug is in the hold, or has paid the exact price of a section or a job.
  The hold is never in debt, and no stop outlasts its ore.
- **Lodes.** Each ordinary lode holds more than the track to the next one costs, or to the finish.
- **Orders.** Ordering a job leaves enough ore to reach the next ordinary lode, or the finish. A
  refused order changes nothing, and cancelling returns the whole price.
- **Jobs.** A job advances in just the hours when the town doesn't move and has the power. It's
  never finished twice, or before it has had all its hours. No part is fitted twice.
- **Crews.** A safe time is the hours of work that a crew's spare air covers, if the town and the
  end of the track stay put. A crew with none turns home, and always has the air to get there.
- **Auto crews.** They add exactly one press of `c` to an hour that meets their conditions, and
  nothing to any other.
- **The forecast.** It's always up to date, and each hour of it comes true, if you stay or if you
  give no more orders.
- **Lingering.** The town can stand unharmed for as long as the forecast says. If it says "then
  run", that run works.
- **The pace.** The game drops to its slowest pace whenever planned harm comes within 36 hours. Only
  that and a double sunrise overrule your pace, and no hour or order pauses or resumes the game.
- **Double sunrises.** One is counted just when the sun comes up on the town, on a spot where it was
  down an hour before and had been up in the last 16 days, but only once for each time that the sun
  backs up. The log celebrates each one once.
- **The score.** Each hour scores as described above, for the homes that the town began it with.
- **The hull.** An hour of overheating costs 2%, and one of blackout 1%. Only a Patch mends it.

## What's only tested
- **The basics.** The orbit agrees with a step-by-step model of gravity. Tests also cover the sky
  and its shadows, what charges, drains, heats or harms the town, when the game ends, and the prices
  and hours above.
- **Progress.** The town does roll, halts for its stops and digs at the right rate. Crews do drive
  out, lay track and get home, and don't turn back much too soon. Waiting at a ★ lode does bring a
  double sunrise, which slows the game.
- **Spare ore.** No more is held back than the track needs, and each refusal gives the right reason.
- **The screen and the keys.** Tests read back each page, the strip and its "Plan:" line, the log's
  words, what's red and how long an hour takes. They cover only parts of the picture.
- **Whole games.** A simple pilot wins on twelve maps, and on one that was tried, no fixed speed
  does. On a sample of maps, a town that empties the ordinary lodes can spend all its spare ore and
  still pay for its track.

To check all of this, run `stet prove --thorough` and then `stet test --thorough --scripts`.
NOTES.md has the finer rules, and AGENTS.md says where things are in the code.
