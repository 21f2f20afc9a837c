# Reviews

## 2027-01-09, at baeb2c3
One small bug. No lost data, panic or hint that doesn't fit the weights was seen.

### What was tried
- Files: cut short, empty, another program's JSON, links, pipes, a full standard output, and 60
  weighings at once through a link and its target.
- Odd piece lists, names, numbers and time zones, and about 10,000 random commands with weights,
  counts and tables at their limits.
- Slips and their corrections, recounts, revised lists, piles, and the edge of the tolerance.
- 400 made-up cafés in which real pieces went home in the next box. Every heavy box that was named
  met the ticket. A heavy box that held the piece was only left out where it, or the game, had
  weighed right by chance.
- Cafés of 100 to 1,000 boxes, with up to three years of weighings.

The cases below start with README.md's Catan and Azul, and `scale 0.3`.

### Bug
**A name that starts with an accented letter is put after Z.** It only affects the order.

    boxes add Évolution examples/azul.csv --grams 900
    boxes add Zombicide examples/azul.csv --grams 900
    boxes weigh Catan 1195.9 -t 3
    boxes count Catan die=1
    boxes weigh Évolution 904.1 -t 4
    boxes weigh Zombicide 904.1 -t 4
    boxes tonight

The ticket and NOTES.md say that the heavy boxes are in alphabetical order, so Évolution should come
first. The program prints `for its die, try Zombicide (4.1 g heavy), Évolution (4.1 g heavy)`.
`shelf` and "Weigh again" have the same order.

### For the owner to decide
Each of these follows README.md or NOTES.md, but could cost staff a piece or a wasted search. "The
loss" is `weigh Catan 1195.9 -t 3`, `weigh Catan 1195.9` and `weigh Azul 904.1 -t 4`.

1. **The ticket asks for more heavy boxes than are named** (the open question in NOTES.md). With
   Azul 4.1 g heavy and Catan at `die=1`, there's no tip if Azul was at table 7, or if Catan was
   counted before it was weighed.
2. **A mistyped count, or a spare on loan, ends the tip for good.** After the loss, count Catan's
   `die=1`, then `die=11` or `die=2`, then `die=1`. Azul is still 4.1 g heavy from the next table,
   so it meets both the ticket and rule 5, but it's no longer named.
3. **Undoing a wrong count drops a lasting change.** After the loss, `count Catan road=53` and then
   `road=60` are taken as a restock. Catan last weighed 4.1 g light, twice, but it's on the shelf,
   isn't in `tonight`, and nobody is asked to weigh it. It can go out with one die.
4. **A forgotten or wrong table can't be put right.** After `weigh Catan 1195.9` with no table, or
   with `-t 33`, repeating it with `-t 3` never traces the die to Azul.
5. **One weighing that's wrongly right ends the trace.** If Catan reads 1195.9 at table 3, then
   1200, and then 1195.9 twice, Azul is named neither in its hints nor once it's off the shelf.
6. **Fixing a slip confirms the change.** `weigh Catan 119.59 -t 3`, repeated with 1195.9 as
   README.md advises, is "a lasting change", although the box was on the scale only once.
7. **A restock can hide a stray.** At `scale 1`, Azul has 95 tiles and is 4.1 g heavy with Catan's
   die. Adding a 3.2 g tile and counting `tile=96` settles Azul, with no advice to weigh it. Catan's
   hint becomes "1 × die missing".
8. **A hint can name more than the other game owns.** If Catan loses 9 g to Azul on each of two
   nights, Azul's first hint has "1 × robber from Catan" twice. Catan has one robber.
9. **A minimum that was typed too high can't be lowered** once the piece is counted below it. With
   60 roads needed by mistake, `add` with `road=58` takes the game off the shelf, and `revise` to 56
   is refused. Staff have to enter a false count, or remove the box and its history.
10. **`tonight` slows down if most boxes are left off for years.** With 1,000 boxes of 60 kinds,
    three years of weighings, a piece lost on one trip in 20 and no counts, it took up to 19 s. With
    300 boxes of 12 kinds and one year, it took 0.3 s.
