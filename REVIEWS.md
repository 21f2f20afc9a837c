# Reviews

## 2027-01-09, at baeb2c3
One small bug. No lost data, panic or hint that doesn't fit the weights was seen.

### What was tried
- Files: cut short, empty, another program's JSON, links, pipes, a full standard output, and 60
  weighings at once through a link and its target.
- Odd piece lists, names, numbers and time zones, and about 10,000 random commands with weights,
  counts and tables at their limits.
- Slips and their corrections, recounts, revised lists, piles, and the edge of the tolerance.
- 400 made-up cafés in which real pieces went home in the next box. Every heavy box that was named
  met the ticket. A heavy box that held the piece was only left out where it, or the game, had
  weighed right by chance.
- Cafés of 100 to 1,000 boxes, with up to three years of weighings.

The cases below start with README.md's Catan and Azul, and `scale 0.3`.

### Bug
**A name that starts with an accented letter is put after Z.** It only affects the order.

    boxes add Évolution examples/azul.csv --grams 900
    boxes add Zombicide examples/azul.csv --grams 900
    boxes weigh Catan 1195.9 -t 3
    boxes count Catan die=1
    boxes weigh Évolution 904.1 -t 4
    boxes weigh Zombicide 904.1 -t 4
    boxes tonight

The ticket and NOTES.md say that the heavy boxes are in alphabetical order, so Évolution should come
first. The program prints `for its die, try Zombicide (4.1 g heavy), Évolution (4.1 g heavy)`.
`shelf` and "Weigh again" have the same order.

### For the owner to decide
Each of these follows README.md or NOTES.md, but could cost staff a piece or a wasted search. "The
loss" is `weigh Catan 1195.9 -t 3`, `weigh Catan 1195.9` and `weigh Azul 904.1 -t 4`.

1. **The ticket asks for more heavy boxes than are named** (the open question in NOTES.md). With
   Azul 4.1 g heavy and Catan at `die=1`, there's no tip if Azul was at table 7, or if Catan was
   counted before it was weighed.
2. **A mistyped count, or a spare on loan, ends the tip for good.** After the loss, count Catan's
   `die=1`, then `die=11` or `die=2`, then `die=1`. Azul is still 4.1 g heavy from the next table,
   so it meets both the ticket and rule 5, but it's no longer named.
3. **Undoing a wrong count drops a lasting change.** After the loss, `count Catan road=53` and then
   `road=60` are taken as a restock. Catan last weighed 4.1 g light, twice, but it's on the shelf,
   isn't in `tonight`, and nobody is asked to weigh it. It can go out with one die.
4. **A forgotten or wrong table can't be put right.** After `weigh Catan 1195.9` with no table, or
   with `-t 33`, repeating it with `-t 3` never traces the die to Azul.
5. **One weighing that's wrongly right ends the trace.** If Catan reads 1195.9 at table 3, then
   1200, and then 1195.9 twice, Azul is named neither in its hints nor once it's off the shelf.
6. **Fixing a slip confirms the change.** `weigh Catan 119.59 -t 3`, repeated with 1195.9 as
   README.md advises, is "a lasting change", although the box was on the scale only once.
7. **A restock can hide a stray.** At `scale 1`, Azul has 95 tiles and is 4.1 g heavy with Catan's
   die. Adding a 3.2 g tile and counting `tile=96` settles Azul, with no advice to weigh it. Catan's
   hint becomes "1 × die missing".
8. **A hint can name more than the other game owns.** If Catan loses 9 g to Azul on each of two
   nights, Azul's first hint has "1 × robber from Catan" twice. Catan has one robber.
9. **A minimum that was typed too high can't be lowered** once the piece is counted below it. With
   60 roads needed by mistake, `add` with `road=58` takes the game off the shelf, and `revise` to 56
   is refused. Staff have to enter a false count, or remove the box and its history.
10. **`tonight` slows down if most boxes are left off for years.** With 1,000 boxes of 60 kinds,
    three years of weighings, a piece lost on one trip in 20 and no counts, it took up to 19 s. With
    300 boxes of 12 kinds and one year, it took 0.3 s.

## 2027-01-09, second review, at 5ed8add
Two small bugs, both in which hints are shown. No lost data, panic or hint that doesn't fit the
weights was seen. The code hasn't changed since the review above, so its bug and gaps still stand.

### What was tried
- 21,000 light boxes with strays over several nights, finds and partial counts together, compared
  with a brute-force reading of NOTES.md. Three differed by bug 2, and two by how a tie was broken.
- Finds described in everyday words, slow losses, and pieces called `-1 token` or `a=b`.
- 400 weighings that were sent `kill -9` at a random moment, a limit on the file's size, file modes,
  and records that were edited by hand. Every weighing that was reported had been saved.
- Games of up to 2,000 kinds of piece, and up to 3,000 finds that were never cleared.
- The cases in examples.jsonl and ticket.jsonl, which all pass.

The cases below start with README.md's Catan and Azul, and `scale 0.3`.

### Bugs
**1. A find's description doesn't name a piece if punctuation touches the name.** With ludo.csv:

    piece,grams,full,minimum
    die,4.1,2,1
    pawn,4,4,4

    boxes scale 1
    boxes add Ludo ludo.csv --grams 400
    boxes weigh Ludo 395.9 -t 3
    boxes weigh Ludo 395.9
    boxes found "die, red" 4 -t 3
    boxes tonight
    boxes count Ludo pawn=3
    boxes tonight

NOTES.md says that a find whose description names some of the pieces only matches those, so it
should only be offered as the die. That's what `"die red"` gets. But the first `tonight` offers
`1 × pawn dropped on the floor (find 1, die, red)` in place of `1 × pawn missing`, and the second
says `for its pawn, try find 1 (die, red)`. In Catan, `red city.`, `(city)`, `city?` and `city/red`
fail in the same way: the first hint calls the find a resource card.

**2. The best hint can be left out when both a find's piece and the missing one were counted.** It's
rare. With keep.csv:

    piece,grams,full,minimum
    tower,40,1,0
    die,4.1,2,2
    coin,2.1,10,5
    card,2,10,5

    boxes add Keep keep.csv --grams 500
    boxes weigh Keep 455.9 -t 3
    boxes count Keep tower=1 die=2
    boxes weigh Keep 455.9
    boxes found tower 40 -t 3
    boxes tonight

Every hint that fits has the tower, which was counted, so by NOTES.md the one with the fewest pieces
with no evidence comes first: `1 × tower dropped on the floor (find 1, tower), and 1 × die missing`.
It does if only the tower is counted. Here it isn't shown at all, and the program prints:

    - 1 × tower + 1 × die missing
    - 1 × tower dropped on the floor (find 1, tower), and 1 × coin + 1 × card missing
    - 1 × tower dropped on the floor (find 1, tower), and 2 × coin missing

### For the owner to decide
These go on from the ten above. The written rules allow each of them, or don't say.

11. **A count from before a piece was lost hides that piece.** Catan weighs 1197.7 twice after table
    1. Staff count `die=2`, and it weighs the same. It then comes back from table 5 at 1193.6, and a
    "red die" of 4.1 g is found there. The hints are 11 roads, 6 settlements, and 2 cities with a
    card. Without that count, all three name the find.
12. **Finds aren't offered for a slow loss.** At `scale 1`, Catan loses one 0.6 g road at each of
    tables 5, 10, 15, 20 and 25, and a "road" is found at each of the last three. Catan is to be
    opened, 3 g light, but no hint has a find, and the first is "1 × city missing". No one of those
    three trips lost more than the tolerance.
13. **A stray isn't traced if the game also dropped something, even once that's found.** Catan comes
    back from table 3 13.1 g light, its 9 g robber is found there, and Azul comes back from table 4
    4.1 g heavy. Catan's hint has "1 × die missing", and Azul's is "No small set of pieces fits".
14. **Putting in a spare and weighing the game that night erases its loss.** After the loss, and a
    second weighing of Azul, Azul's hint is "1 × die from Catan". `weigh Catan 1200`, with no count,
    is taken as a correction, and that hint becomes "No small set of pieces fits".
15. **A stray that moves on is lost track of.** After the loss, Azul comes back right from table 7
    the next night, and Dixit comes back from it 4.1 g heavy, twice. Catan and Dixit are both to be
    opened, but neither's hints name the other.
16. **A pile hides what its finds are.** At `scale 1`, with Azul 6.4 g light, a "red die" and a
    "white die" of 4.1 g each become "2 × tile dropped on the floor (finds 1, 2)". Nothing there
    shows that they're dice.
17. **A list with plural names isn't matched by a singular.** With `cards` of 1.7 g and `coins` of
    2 g, at `scale 1`, a "card" of 1.9 g is first offered as "1 × coins".
18. **`revise` can't rename a piece that's in the box,** even from `die` to `Die`. It says that the
    list leaves out die.
19. **Finds that are never cleared make `tonight` use a lot of memory.** With one game two cards
    light, and 1,000 later finds of a "card" with no table, it took 300 MB. With 3,000 it took
    2.7 GB and 3 s. With 300 it took 28 MB.
