Roll west, ahead of the dawn, until you have circled Mercury.

Sunlight charges the battery and heats the town. Darkness cools it. A flat
battery or too much heat damages the hull, which can't be mended.

Crews lay the track, and every 10 km costs ore. So dash ahead into the night,
stop at a lode, and dig while the sun catches up. Mind the rims' long shadows.

Near days 23 and 111 the sun slows, stops and backs up. Reach the ★ lode a
week before, with a full battery, and wait there to see it rise twice.

←→  set the speed        ↑↓  choose a lode          Space  pause
s   stand still          m   stop there, or don't   1 2 3  pace
r   run, with no stops   + - change its hours       .      one hour
c   send a crew (6% power)                          l log   ? help   q quit

The strip shows the days ahead, if you stay here and if you keep to your plan.
█ sun   ▒ part of it   · night   ^ a rim's shadow   ★ double sunrise
◆ mining   x end of track   r last chance to run   ! harm

To begin: send a crew or two, schedule the first lode, and speed up.
