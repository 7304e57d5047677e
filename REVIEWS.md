# Reviews

## 2027-01-08, at 9c4ced0
One small bug, on a few maps. I found none in auto crews.

### What I tried
- 400 games through the screen at 80 by 24, on maps 0 to 399, by a pilot with auto crews, jobs and
  spells of random keys. That's about 946,000 hours, with 132 wins. Nothing panicked, no line was cut
  short, and no hour took more than 21 ms. At each "no clean escape" I tried a run anyway.
- The built program in a terminal: a whole winning lap, lost games and `a`, `C` and orders repeated,
  a long log, `q` from the workshop, sizes of 5 by 2 and 400 by 120, bad `--map` values and no
  terminal.
- Each lode's ore against the price of the track, on all 10,000 maps that a random game can have.

### Bug: some ordinary lodes don't pay for the track to the next one
- **Input.** `tmp/main --map 72`. Press `C`, order Home at hour 0 and again at Munch, empty both
  Munch and Mozart, and don't dig at Ninety East.
- **The right answer.** The track reaches the next ordinary lode. NOTES.md says "Each ordinary lode
  holds more ore than the track to the next one costs", and the ★ lodes don't count toward spare
  ore. So a town that empties every ordinary lode, and spends only spare ore, should never be
  stranded.
- **What it did.** Mozart, at 546 km, holds 263 t. The next ordinary lode is Tolstoj, at 1,368 km, and
  the track between them costs 353 t. The town stopped at 1,180 km, "74 t short", and was lost. The
  bridge does show a shortfall from Mozart on, and 37 hours of digging at the ★ lode would cover it.
- 68 of the 10,000 maps have such a lode, just before one of the ★ lodes. Others are 98 (Sor Juana has
  172 t, for 375 t of track), 282 and 522.

### For the owner to decide
These look deliberate, or no rule covers them, but each could cost a player. All are on map 20.
1. **"No clean escape" ignores a run that begins in the night.** Press `r`. At hour 21 the strip says
   "Overheats in 62h, no clean escape", in red. Yet `r` then keeps the town in the night, unharmed,
   until hour 67. This came up in about one game in 15. Should the strip name that chance?
2. **An order that brings harm near doesn't slow the game.** Press `3`, and `s` at hour 10. The game
   stays at the fast pace, and the town is lost three seconds later.
3. **Auto crews can cause a blackout.** Press `r`, order Home, and press `s` at hour 30. The battery
   lasts until the sun comes. Press `C` too, and the strip turns to "Linger 31h, then blackout". As in
   2, that wouldn't slow the game.
4. **Spare ore assumes that you'll dig the next lode.** Press `r`, and order Panels. At hour 13 the
   town has passed Munch with an empty hold, and can never reach more ore. The red "97 t short" comes
   only then, when it's too late.
5. **Declining to quit closes the page that you were on.** After the first hour, press `3`, `w`, `q`
   and Esc. You're on the bridge with time running at the fast pace, and not back in the workshop.
6. **The log gives a lode's total as a stop's.** Press `r` and `+`, `s` at hour 13, and `+` at 14.
   Each stop digs 15 t, but the second says "The stop at Munch ends, with 30 t dug."

### What's called proved
In a copy, I made harm come late, left a sent crew at home, froze returning crews, let the town dig
a lode from afar, ended the lap 100 km early, and halved the hours in "Plan: blackout in N". All 115
claims still proved, and the tests caught each of the six. So those rules are only tested.

## 2027-01-08, at 24567e9
A second review of the same code, looking where the first didn't. I found no new bug. The one above
is still open.

### What I tried
- The built program in a terminal: Ctrl-Z and `fg`, Ctrl-C, a hangup, pasted text, a held key,
  resizing while time runs, reopening a scrolled log, and terminals with 16 colors or none.
- Whether a map can be impossible. The tests' pilot, with auto crews, won on every map from 0 to
  4,265, with both double sunrises.
- Whether "Wait for it..." can let a town down. At every km around both ★ lodes on 100 maps, the sun
  always came back, after at most 293 hours. That's within the 16 days that count.
- 6,000 short games on map 20 with up to eight random orders, aimed at the gaps that NOTES.md names.
  Nothing panicked, and no crew turned home with more than 3 hours showing. A safe time did fall by
  40 hours in one hour, where NOTES.md speaks of a day.

### For the owner to decide
These follow NOTES.md, or no rule covers them, but each could cost a player. I saw each in the built
program, on map 20. The numbers go on from the list above.

7. **"No clean escape" can show when one `c` would give an escape.** Give no orders until hour 36.
   The strip says "Overheats in 20h, no clean escape", in red, with every crew home. Press `c`, and
   it says "Linger 13h, then run", and the town rolls on unharmed for ten days. This came up in 2,420
   of the 6,000 games. Should the strip say to send a crew?
8. **A stop can pass in a blackout, and the town then leaves the ore behind.** Press `r` at hour 14,
   `c` at 56, `C` at 67 and `m` at 72. At hour 103 the log says "The stop at Zola ends, with 0 t
   dug", as a routine line. The town sits on the lode for two more days, and rolls off its 302 t
   when the sun comes. It's stranded at 700 km, "100 t short", and lost. Should a stop wait for
   power, or the log warn?
9. **The help's advice on the ★ lodes is safe only with one home.** Reach Ninety West on day 103,
   turn auto crews off and wait. One home is unharmed, two lose 13% of the hull, and nine lose 77%.
   The drills take power all the while, and a town that stands on ore can't turn them off. README.md
   warns of "a large town", and the help doesn't warn at all.
10. **A town that's wrecked as it reaches the finish has lost.** Stand at 15,320 km until the hull has
    2%, and press `r`. The ending says "The town is lost" and "15,330 km in 179 days", and the log
    doesn't mention the lap. NOTES.md doesn't say which ending wins a tie.
