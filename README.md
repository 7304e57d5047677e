# Town of the Double Sunrise

A terminal game. Keep a town on rails in Mercury's twilight for one lap of the equator. It needs
sunlight for power and darkness to shed heat. You set its speed, send crews to lay track and
schedule stops for ore, while crater rims cast long shadows and the sun changes pace. Twice in a
lap the sun stops and backs up, and a town in the right place sees it rise twice.

    stet build
    tmp/main            # a random map
    tmp/main --map 7    # the same map every time

It needs a terminal of at least 80 by 24. A lap takes about ten minutes at the middle pace.

| Key | What it does |
|-|-|
| ← → | Set the speed, from 0 to 10 km/h |
| `s`, `r` | Stand still, or run at top speed and cancel every stop |
| `c` | Send a crew, for 6% of the battery |
| `C` | Turn auto crews on or off |
| ↑ ↓ | Choose a lode |
| `m`, `+` `-` | Schedule or cancel a stop there, and change its hours |
| `w` | Open the workshop, where `1` to `5` order a job and `x` cancels it |
| Space, `1` `2` `3`, `.` | Pause, set the pace, or pass one hour |
| `l`, `?`, `q` | The log, the help, and quit |

A section of track is 10 km long. It costs 4 t of ore on a plain, 5 t on a crater's floor and 14 t
through a rim.

With auto crews on, the first crew that's home sets out at the end of each hour, as if you'd pressed
`c`, so long as the battery has at least 30%, the hold has the next section's price and there's less
than 900 km of track ahead. The forecast counts those crews.

The forecast strip shows the days ahead, if you stay where you are and if you keep to your present
orders. Here the town could wait 31 hours, until the `r`, and its plan ends in a flat battery:

    Linger 31h, then run                           Plan: blackout in 61h
    If stay ░░░▒▒▓▓▓███████r████!!!!!!!!!!!!!!!!!!!!!!!!!!
    On plan ░░░▒░░░░······················!!!!!!!!!!!!!!!!!!!!!!!!!!!!░░

"Then run" means that pressing `r` at that hour takes the town back into the night for a whole day,
or to the finish, unharmed. It never says to run for a night that's coming anyway. If no run would
work from the daylight that would overheat the town, the strip says "no clean escape". A town that's
still in the night may yet gain time by leaving sooner.

## The workshop and the score
The town begins with one home. Each km scores 1 for every home, and each double sunrise 1,000 for
every home. Ore that the track doesn't need in order to reach the next ordinary lode is spare, and
the workshop can spend it:

| Key | Job | Ore | Hours | Effect |
|-|-|-|-|-|
| `1` | Patch | 40 t | 8 | Adds 10 points to the hull, up to 100% |
| `2` | Tanks | 100 t | 24 | Crews sent afterward carry air for 225 hours, and not 150 |
| `3` | Drills | 150 t | 24 | Every lode's rate doubles, for the same power |
| `4` | Panels | 200 t | 36 | Sunlight gives 50% more power, and no more heat |
| `5` | Home | 150 t | 24 | Adds a home, which takes another 0.05% of the battery each hour |

It takes one job at a time, and works only while the town isn't moving, for 0.5% of the battery an
hour. A town with more than one home may black out between two sunrises, so watch the forecast.

## What's proved
The proofs are about the town's rules. They take some things as given, which are only tested: the
sky, what it does to power and heat, when the town overheats or blacks out, when the game ends, and
the prices and hours above. They also stop short of the keys, the screen and the log's words.

- **Track.** The town is never on unfinished track, never backs up and never exceeds its set speed.
  That it does roll, and halts for its stops, is only tested.
- **Ore.** All that leaves a lode reaches the hold. Each finished section, each finished job and the
  job in hand has cost exactly its price. Every other tonne is in the hold, which is never in debt.
  No stop outlasts its ore. Where and how fast the town digs, and that crews finish their work, are
  only tested.
- **Lodes.** On every map, each ordinary lode (one with no ★) holds more than the track to the next
  ordinary lode costs, or to the finish, counting the sections at both ends.
- **Orders.** Just after you order a job, the hold can still pay for track to the next ordinary
  lode, or to the finish. An order is refused exactly when the workshop is busy, the part is fitted,
  a Patch finds the hull whole or there's too little spare ore. A refused order changes nothing, and
  cancelling returns the whole price. That no more ore is held back than the track needs, and which
  reason a refusal gives, are only tested.
- **Jobs.** A job advances in each hour when the town doesn't move and has the power, and in no
  other. It's finished once, after all its hours, unless the town is wrecked. No part is fitted
  twice. Tanks gives later crews more air, and Drills doubles each lode's rate, from when the job is
  finished and not before. What work, Panels and homes do to the battery is only tested.
- **The score.** Each hour adds its km, and 1,000 for a double sunrise, for every home that the town
  began the hour with.
- **Crews.** A crew's safe time is exactly the hours of work that its spare air covers, in the sun
  and shade that are coming, if the town and the end of the track stay where they are. A crew that
  begins an hour with no safe time turns for home, and doesn't turn back. Every crew that's out has
  the air to reach the town without touching its reserve. Only the first crew that's home can be
  sent, for 6% of the battery. That crews do drive out and get home, and hold back no more air than
  they need, is only tested.
- **Auto crews.** While they're on, an hour ends with exactly what one `c` would do, if the game
  goes on, a crew is home, the battery has 30% and enough for `c`, the hold has the next section's
  price and there's less than 900 km of track ahead. Otherwise, and whenever they're off, nothing is
  added to the hour. Sending one leaves at least 20% of the battery, though the town may still black
  out later. That the rest of the hour is the same with them on or off is only tested.
- **The forecast.** It's always for the town as it is now, with the latest orders. Every hour of it
  comes true, if you stay or if you give no more orders: the place, the sky, the gauges, any harm
  and any double sunrise. The "Plan:" line that sums it up is only tested.
- **The pace.** Whenever an hour or an order brings planned harm within 36 hours, where there was
  none, the game drops to its slowest pace. Nothing else but a double sunrise overrules the pace
  that you chose, and no hour or order pauses or resumes the game. That a double sunrise does slow
  it, and how long an hour takes at each pace, are only tested.
- **Lingering.** The town can stand unharmed for as long as the forecast says, and any harm that it
  names comes in the very next hour. If it says "then run", top speed with no stops gets the town a
  day of night, or to the finish, unharmed, and no later run would. It says "no clean escape" only
  if no run would. But it considers only runs that begin in the daylight that would overheat the
  town, and reach the night or the finish within 16 days.
- **Double sunrises.** One is counted exactly when the sun comes up on the town, on a spot where it
  was down an hour before and had been up in the last 16 days, but only once for each time that the
  sun backs up. Until that one comes, the log says "Wait for it..." at a sunset exactly when the
  spot has had the sun in those days. It celebrates each double sunrise once, the finish once, and
  nothing else. That waiting does bring the double sunrise is only tested.
- **The hull.** An hour of overheating costs 2% of it, one of blackout 1%, and any other nothing.
  A finished Patch then adds 10 points, up to 100%, and nothing else mends it.

## What's only tested
- The orbit agrees with a step-by-step model of gravity, and the sun backs up only near perihelion.
- How the sky follows from the orbit and the rims, and what it does to power and heat.
- The battery, the digging, the spare ore and each refusal agree with separate accounts, in every
  hour of games with jobs. One lap with no jobs matches figures from before there was a workshop,
  and one with jobs matches figures from before there were auto crews.
- Games with auto crews match, in every hour, a twin in which the player presses `c` instead.
- Crews in whole games. As the town and the railhead move, a safe time is worked out afresh each
  hour, so it isn't a countdown, and can jump when the work enters or leaves a shadow. Until the
  track is complete, no crew turns home with more than 3 hours showing.
- The strip's cells, scale and advice match what then happens, in a winning lap and in lost games.
  Each mark stands out from its background, and sun, shadow and night look different.
- Every line of the log, with its words, its names and its tone, in a winning lap and in lost games.
  What it says of the sun is also tested on drawn journeys around both lookouts.
- Which words and figures are red, on the strip, in the gauges and in the log.
- The gauges, the lodes, the crews, the window on the sun, the workshop's page, the help, the
  endings, the keys, the pace and the question before quitting. The side view is tested only for its
  track, its fireworks, the town's size, some of its colors, and where it puts crews, lodes, rims,
  floors and the light, on the lap and beyond both its ends.
- On maps 0 to 9,999, each ordinary lode's margin is 10% to 60%, give or take rounding. On a sample
  of maps, a town that empties those lodes, and spends all its spare ore, has the ore to finish its
  lap.
- A town with one home that waits at a ★ lode, as the help says, is unharmed. With up to 16 homes,
  the only harm is the blackout that the help warns of.
- A simple pilot wins on twelve maps, and on one that was tried, no fixed speed does.

Indexes and arithmetic that the compiler couldn't prove safe are checked at run time, and the proofs
are about the calls that pass those checks.
