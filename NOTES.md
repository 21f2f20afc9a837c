# Notes

## Rules that must always hold
1. Whatever I'm told to look for accounts for the box's change in weight, within one tolerance
   however many pieces it names, and no more have left the box than it's recorded as holding.
2. Only a hand count changes what a box is recorded as holding, or what it should weigh. Counting
   some of its pieces never hides the loss of others.
3. A game that was counted below its playable minimum stays off the shelf list until a count shows
   that it's been restocked. Every game that's recorded as having its minimums is on the list,
   whatever it weighs.
4. One odd weighing never sends me to open a box, even straight after a count, and a lasting change
   is never left unmentioned.
5. I'm only sent to another game's box if it gained the matching weight on the same night, at the
   same table or the next.
6. Nothing that I was told is recorded gets lost, even if the power fails or a colleague is
   recording something at the same moment.
7. How I make a correction doesn't change the advice. Weighing an off box again straight away is the
   same whether or not I repeat its table, and correcting a count before the box is next weighed is
   the same as typing it right.
8. Every set of strays in a hint has a trip of its own, by each box, and no hint takes more of a
   piece from another game than it went out with.
9. No hint uses a find twice, and each find in it weighs what its own pieces do, within the
   tolerance.
10. A box that's named for a short piece under "Off the shelf" is heavy by what one or more of the
    lacking ones weigh, within the tolerance. Being named there doesn't make it a box to open.
11. The hints that are shown are the best that the rules allow.

## Other rules
These add to SPEC.md and [README.md](README.md), and use the words that README.md explains.

### What's entered
- A night runs until 5 in the morning, local time. Everything is dated when it's entered.
- Each copy of a game is a box with its own name. Case doesn't matter in a name that's typed.
- Weights have up to three decimal places. Weights and counts go up to 1,000,000, and a count may be
  above a full game's, as when two copies have been mixed.
- The tolerance is 1 g until it's set, and a new one applies to past weighings too. A difference of
  exactly the tolerance is within it.
- Tables are numbered, and the next table is one whose number differs by one. There's no floor plan.
- Only `add`, and `scale` with a number, create the records file.

### Boxes to weigh again and to open
- A change is lasting when a box's two latest weighings are both too light or both too heavy. They
  can be a minute apart, so staff can confirm a change at once. If the box was counted in between,
  that has to have left it off, and the two have to be within the tolerance of each other.
- A count that accounts for the latest weighing settles the box. After any other partial count, a
  box that was off is still off, and keeps its "off since" date.
- If a box weighed right and a count adds pieces, it's taken to have been restocked, and to weigh
  what it should. If a count leaves it off, or finds it short of its last weighing, its weight is
  unknown until it's weighed again, or a later count does neither.
- While a box's weight is unknown, the line about it from `count`, `show` and `revise` ends with
  "Weigh it again to be sure." That alone doesn't put it on tonight's list.
- Boxes that may have become unplayable are opened first, and then those with the largest change.
  "It may be unplayable" goes by the hints that are shown, with every piece in them.
- Five boxes are opened a night, or N with `tonight --top N`. The rest are named "For another
  night".

### Hints
- A small set has up to three pieces. A hint with no evidence is one small set or one handful. One
  with evidence has a stray set or a find and up to two other pieces or a handful, or else two stray
  sets or finds. A pile serves as one find.
- A handful can be missing, back in the box or a stray set, and is limited by what the box is
  recorded as holding, lacking or going out with. For each kind, only the closest handful that fits
  is offered, the smaller on a tie. None is if three or fewer of that kind fit, even beside a stray
  set or a find, where three are too many.
- Beside a find or a pile that doesn't explain the whole loss, any number of the same kind may be
  missing, as the rest of the spill. Only the closest number that fits is offered, the smaller on a
  tie. One of that kind with one of another counts as two other pieces.
- A box gets up to three hints. Those with pieces that were counted since it went off come last,
  whether they have one such piece or several. Otherwise the order is fewest pieces with no
  evidence, fewest pieces, and closest weight. A handful counts as two and a half pieces there, and
  so does a find or a pile of four or more. The rest of a spill counts as one.
- A counted piece is treated as uncounted, in choosing and ordering hints, only if the box is light
  and has dropped by more than the tolerance, and by at least the piece's weight less the tolerance.
  That's from its last weighing before the piece's latest count to its latest weighing.
- A hint is left out if a better one has the same pieces and all of its evidence.
- A loss and a gain that match offer their three best small sets as strays, and every kind's
  handful. A find by itself is offered as at most three kinds of piece, and in a pile as any that it
  matches. Those threes are chosen before any hint is, with counted pieces last.

### Trips and strays
- Any weighing that isn't a correction starts a new trip. Its gain or loss is measured from the
  box's previous weighing, or from what the box should weigh if it has been restocked since. No
  stray is traced to or from it if that weight was unknown, or if it has no table.
- The whole of one trip's loss has to match the other's gain, so pieces of equal weight that were
  swapped can't be noticed. A stray set has to fit both, and a stray handful's number is the closest
  to their mean.
- Two trips with the same night, table and change are still two, so a hint may have the same words
  twice. A find may share a trip with a stray.
- One weighing is enough to name the box that holds a stray, if it matches another box's lasting
  loss. That box is named in the hint, but isn't itself listed to be opened (rule 4).
- A box that has weighed right since its gain is no longer searched for the stray. So a light box
  that gains just what it lacked is taken to have its own piece back, even if the next table's game
  lost that weight. The same goes for a heavy box that loses just its excess.

### Finds
- A find is from 1 to 1,000,000 alike pieces. It's one if `--pieces` is left out, or if it was saved
  without "pieces". The number is only shown if it's above 1.
- A find matches a piece if that many of the piece weigh the same, within one tolerance. If its
  description names some of those pieces, it only matches them.
- A description names a piece if it has the name, in any case, with or without an "s" on the end,
  and no letter or digit touches that on either side. They may be from any script, and an accent is
  part of its letter. So "(pawns)" names the pawn, and "soldier" and "die2" name nothing.
- A find is evidence for a piece that it matches if it turned up on or after the night of the loss,
  at that table or the next. A table that wasn't given could be any.
- If a count leaves a box light, its next table counts as a place where it may have lost a piece. A
  weighing with no table only does if it's lighter than the one before.
- A pile is two or more finds that are evidence for one kind of piece, and its weight is that of its
  pieces as they're listed. A find that it skips is offered by itself.
- A cleared find is forgotten, but its number isn't used again.

### "Off the shelf"
- Each short piece gets a line of every find that matches it, and then a line of heavy boxes, where
  there are any.
- A box is named there whenever it meets README.md's conditions under "What's proved", unless it has
  weighed right since its gain or the loss has been put right. One weighing is enough. The pieces
  that the game lacks are counted up to a full set, and it may have lost others on that trip too.
- A loss has been put right once the game has weighed right or been settled by a count, and then or
  later was recorded with as many of the piece as it went out with.

### Revising a piece list
- `revise` keeps a box's record, so a new kind of piece is recorded as 0 until it's counted. It
  refuses a list that leaves out a recorded piece, or whose pieces would have outweighed the box at
  its last fresh weight. A piece that was counted short has to stay on the list, with a minimum
  above its count.
- A minimum that's raised above a piece's count needs no restock if another revision lowers it again
  before that piece is next counted. The game is off the shelf meanwhile. The same goes for a new
  kind of piece.
- If `revise` corrects the weight of a piece that has been counted in or out, what the box should
  weigh is put right at that piece's next count.
