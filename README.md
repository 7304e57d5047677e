# Town of the Double Sunrise

A terminal game. Keep a town on rails in Mercury's twilight for one lap of the equator. It needs
sunlight for power and darkness to shed heat. You set its speed, send crews to lay track and
schedule stops for ore, while crater rims cast long shadows and the sun changes pace. Twice in a
lap the sun stops and backs up, and a town in the right place sees it rise twice.

    stet build
    tmp/main            # a random map
    tmp/main --map 7    # the same map every time

It needs a terminal of at least 80 by 24. A lap takes about ten minutes at the middle pace.

| Key | What it does |
|-|-|
| ← → | Set the speed, from 0 to 10 km/h |
| `s`, `r` | Stand still, or run at top speed and cancel every stop |
| `c` | Send a crew, for 6% of the battery |
| ↑ ↓ | Choose a lode |
| `m`, `+` `-` | Schedule or cancel a stop there, and change its hours |
| Space, `1` `2` `3`, `.` | Pause, set the pace, or pass one hour |
| `l`, `?`, `q` | The log, the help, and quit |

A section of track is 10 km long. It costs 4 t of ore on a plain, 5 t on a crater's floor and 14 t
through a rim.

The forecast strip shows the days ahead, if you stay where you are and if you keep to your present
orders. Here the town could wait 31 hours, until the `r`, and its plan ends in a flat battery:

    Linger 31h, then run                           Plan: blackout in 61h
    If stay ░░░▒▒▓▓▓███████r████!!!!!!!!!!!!!!!!!!!!!!!!!!
    On plan ░░░▒░░░░······················!!!!!!!!!!!!!!!!!!!!!!!!!!!!░░

## What's proved
- The town is never on unfinished track.
- Each finished section has cost exactly its ground's price. Every other tonne is in the hold,
  which is never in debt.
- A crew with no predicted safe time left heads home, and doesn't turn back. Every crew that's out
  has the air to reach the town, and none ever runs out.
- Each sky in the forecast is the one that the game itself works out for that hour and place.
  The forecast is always for the town as it is now, with the latest orders.

## What's only tested
- The orbit agrees with a step-by-step model of gravity, and the sun backs up only near perihelion.
- How the sky follows from the orbit and the rims, and what it does to power and heat.
- The prices themselves, that crews finish their work, and that what's dug reaches the hold.
- The forecast's places and gauges come true, the time to linger is safe, and a crew's safe time is
  right to the hour.
- Each double sunrise is celebrated once, and nothing else is taken for one.
- A simple pilot wins on twelve maps, and on one that was tried, no fixed speed does.
- The screen and the keys, including that the strip draws what was forecast.

Indexes and arithmetic that the compiler couldn't prove safe are checked at run time.
