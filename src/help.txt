Roll west, ahead of the dawn, until you have circled Mercury. Each km scores 1
for every home in the town, and each double sunrise 1,000 for every home.
• Sunlight charges the battery and heats the town. Darkness cools it. A flat
  battery or too much heat damages the hull, which only the workshop can mend.
• Crews lay the track, and every 10 km costs ore. So dash ahead into the night,
  stop at a lode, and dig while the sun catches up. Mind the rims' long shadows.
• Near days 23 and 111 the sun slows, stops and backs up. Reach the ★ lode a
  week before, with a full battery, and wait there to see it rise twice.
  But a town with more than one home may black out between the two sunrises.
• The workshop patches the hull, fits better gear and adds homes. It takes only
  spare ore, which the track to the next lode (not a ★) doesn't need. It works
  on one job, while the town isn't moving, for 0.5% of the battery an hour.
←→  set the speed           ↑↓  choose a lode          Space  pause
s   stand still             m   stop there, or don't   1 2 3  pace
r   run, with no stops      + - change its hours       .      one hour
c   send a crew (6% power)  w   the workshop           l log   ? help   q quit
C   auto crews on or off. A crew then sets out each hour, if there's at least
    30% power, ore for the next section and less than 900 km of track ahead.
The strip shows the days ahead, if you stay here and if you keep to your plan.
█ sun   ▒ part of it   · night   ^ a rim's shadow   ★ double sunrise
◆ mining   x end of track   r last chance to run   ! harm
To begin: send a crew or two, schedule the first lode, and speed up.
