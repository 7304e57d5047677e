# Notes

## Open questions
- The brief gives no ending. Here one lap of the equator wins, and a wrecked hull loses.
- The brief doesn't say what a double sunrise is for a town that moves. Here the sun has to set on
  the town while it stands still, and come back once the sun is going forward again. Driving in and
  out of a shadow doesn't count.

## Rules that must always hold
1. The town is never on unfinished track.
2. Each section costs exactly its price in ore, once. Ore goes nowhere else, and is never owed.
3. A crew turns home when its predicted safe time runs short, and never runs out of air.
4. The forecast comes true: the sun that it shows is the sun that I get, and I can linger for as
   long as it says.
5. The sun moves as Mercury's spin and orbit make it move, backing up only around perihelion.
6. Every double sunrise is celebrated in the log, once, and nothing else is taken for one.
