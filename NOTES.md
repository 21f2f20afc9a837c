# Notes

## Rules that must always hold
1. Whatever I'm told to look for accounts for the box's change in weight, within the scale's
   tolerance.
2. Only a hand count changes what a box is recorded as holding, or what it should weigh. Counting
   some of its pieces never hides the loss of others.
3. A game that was counted below its playable minimum stays off the shelf list until a count shows
   that it's been restocked. Every game that's recorded as having its minimums is on the list.
4. One odd weighing never sends me to open a box, even straight after a count, and a lasting change
   is never left unmentioned.
5. I'm only sent to another game's box if it gained the matching weight on the same night, at the
   same table or the next.
6. Nothing that I was told is recorded gets lost, even if the power fails or a colleague is
   recording something at the same moment.
7. Weighing an off box again straight away gives the same advice whether or not I repeat its table.
8. Every stray in a hint has a trip of its own.
9. No hint uses a find twice, and each find in it weighs what its own pieces do, within the
   tolerance.
10. However many pieces a hint names, together they fit the box's change within one tolerance, and
    no more have left the box than it's recorded as holding.
11. A box that's named for a short piece under "Off the shelf" is heavy by what one or more of the
    lacking ones weigh, within the tolerance.
12. Being named there doesn't add a box to those to open.
13. Correcting a count before the box is next weighed gives the same advice as typing it right.
14. No hint takes more of a piece from another game than it went out with.
15. The hints that are shown are the best that the rules allow.

## Other rules
- A night runs until 5 in the morning, local time. Everything is dated when it's entered.
- Each copy of a game is a box with its own name. Case doesn't matter in a name that's typed.
- Weights have up to three decimal places. Weights and counts go up to 1,000,000.
- The scale's tolerance is the most that two weighings of an unchanged box can differ by. It's 1 g
  until it's set.
- Tables are numbered, and two are neighbors if their numbers are the same or differ by one. There's
  no floor plan.
- A change is lasting when a box's two latest weighings, with no count between, are both too light
  or both too heavy. They can be a minute apart, so staff can confirm a change at once.
- A box that's off stays under "Weigh again" until its change lasts or it weighs right.
- A box's counts with no weighing between them are one count of their latest numbers, in every rule
  about advice, however far apart they were typed.
- A count that accounts for the latest weighing settles the box. After any other partial count, a
  box that was off is still off, and keeps its "off since" date.
- The first weighing after a count is a lasting change only if the box was still off, and that
  weighing is off the same way as the last one before the count, and within the tolerance of it.
  Exactly the tolerance is within it.
- If a box weighed right and a count adds pieces, it's taken to have been restocked, and to weigh
  what it should. If a count leaves it off, or finds it short of its last weighing, its weight is
  unknown until it's weighed again, or a later count does neither.
- While a box's weight is unknown, the line about it from `count`, `show` and `revise` ends with
  "Weigh it again to be sure." That alone doesn't put it on tonight's list.
- A count may be above a full game's, as when two copies have been mixed.
- A weighing later the same night, with no count between, corrects the one that an off box came back
  with if it gives no table or the same table. Another table, or another night, is a new trip. Both
  weighings stay in the history.
- A small set has up to three pieces, and five boxes are opened a night.
- A handful is four or more of one kind of piece. It can be missing, back in the box or a stray set,
  and is limited by what the box is recorded as holding, lacking or going out with.
- For each kind, only the closest handful that fits is offered, the smaller on a tie. None is if
  three or fewer of that kind fit, even beside a stray set or a find, where three are too many.
- A loss and a gain that match offer their three best small sets as strays, and every kind's handful.
  A find by itself is offered as at most three kinds of piece, and in a pile as any that it matches.
  Those threes are chosen before any hint is, with counted pieces last.
- A stray set has to fit both the loss and the gain. A stray handful's number is the closest to
  their mean.
- A box gets up to three explanations. Those with pieces that were counted since it went off come
  last, whether they have one such piece or several. Otherwise the order is fewest pieces with no
  evidence, fewest pieces, and closest weight.
- In that order a handful counts as two and a half pieces, and so does a find or a pile of four or
  more. The rest of a spill counts as one.
- A light box's piece is treated as uncounted, in choosing and ordering hints, if the box has
  dropped by more than the tolerance, and by at least the piece's weight less the tolerance. That's
  from its last weighing before the piece's latest count to its latest weighing. A heavy box's
  counts always stand.
- An explanation with no evidence is one small set or one handful. One with evidence has a stray set
  or a find and up to two other pieces or a handful, or else two stray sets or finds. A pile serves
  as one find.
- Beside a find or a pile that doesn't explain the whole loss, any number of the same kind may be
  missing, as the rest of the spill. Only the closest number that fits is offered, the smaller on a
  tie. One of that kind and one of another are still just two other pieces.
- A hint is left out if a better one has the same pieces and all of its evidence.
- "It may be unplayable" goes by the hints that are shown, with every piece in them.
- No hint rests two stray sets on the same trip, whether the box to open is light or heavy. A find
  needs no trip of its own. Two trips with the same night, table and change are still two, so a hint
  may have the same words twice.
- Two stray sets from one game, handfuls included, take no more of a piece between them than the
  most that it went out with on either trip. Each also keeps within its own trip's number.
- A stray is only traced if both weighings gave a table, and the whole of one trip's loss matches
  the other's gain. Pieces of equal weight that were swapped can't be noticed.
- A trip's gain or loss is measured from the box's previous weighing, or from what it should weigh
  if it has been restocked since. If its weight was unknown after a count, no stray is traced to or
  from it on that trip.
- One weighing is enough to name the box that holds a stray, if it matches another box's lasting
  loss. That box is named in the hint, but isn't itself listed to be opened (rule 4).
- A box that has weighed right since its gain is no longer searched for the stray.
- A light box that gains just what it lacked isn't searched. It weighs right, so its own piece is
  taken to be back, even if the next table's game lost that weight. The same goes for a heavy box
  that loses just its excess.
- A find is from 1 to 1,000,000 alike pieces, weighed together. It's one if `--pieces` is left out,
  or if it was saved without "pieces". The number is only shown if it's above 1.
- A find matches a piece if that many of the piece weigh the same, within one tolerance. If its
  description names some of those pieces, it only matches them.
- A description names a piece if it has the name, in any case, with or without an "s" on the end,
  and no letter or digit touches that on either side. They may be from any script, and an accent is
  part of its letter. So "(pawns)" names the pawn, and "soldier" and "die2" name nothing.
- A find is evidence for a piece that it matches if it turned up on or after the night of the loss,
  at that table or the next. A table that wasn't given could be any. A hint uses it whole or not at
  all. Under "Off the shelf", it's offered for any short piece that it matches.
- For a light box, the finds that are evidence for a kind of piece are gathered in order of number.
  Any is skipped that would make more pieces than the box is recorded as holding, or more listed
  weight than its loss plus the tolerance. Two or more are a pile, and aren't offered separately as
  that piece for that box. Skipped finds still are.
- If a count leaves a box light, its next table counts as a place where it may have lost a piece.
  A weighing with no table only does if it's lighter than the one before.
- A cleared find is forgotten, but its number isn't used again.
- Boxes that may have become unplayable are opened first, and then those with the largest change.
  The rest are named "For another night". `tonight --top N` changes how many are opened.
- Under "Off the shelf", each short piece gets one line of heavy boxes, if there are any, straight
  after its line of finds. They're in alphabetical order, whatever their case. The game itself is
  never among them.
- A box is heavy there if its latest weighing is more than the tolerance above what it should weigh,
  and it hasn't been counted since. One weighing is enough. That difference is shown, and has to be
  within one tolerance of the listed weight of one or more of the piece, up to as many as the game
  lacks of a full set. Exactly the tolerance is within it.
- For rule 5, that box also has to have gained the weight of one or more of the piece on one trip,
  and not weighed right since. That night, at the same table or the next, the game has to have gone
  out with that many and lost at least their weight, within the tolerance. It may have lost other
  pieces too. Trips are measured as they are for strays. So no box is named if the weighings don't
  show where the loss or the gain happened, as when no table was given or the game was counted short
  without being weighed.
- That loss no longer counts once it has been put right: the game has weighed right or been settled
  by a count, and then or later was recorded with as many of the piece as it went out with.
- A game that only weighs light stays on the shelf list until it's counted.
- `revise` keeps a box's record, so a new kind of piece is recorded as 0 until it's counted. It
  refuses a list that leaves out a recorded piece, or whose pieces would have outweighed the box at
  its last fresh weight. A piece that was counted short has to stay on the list, with a minimum
  above its count.
- A minimum that's raised above a piece's count needs no restock if another revision lowers it again
  before that piece is next counted. The game is off the shelf meanwhile. The same goes for a new
  kind of piece.
- If `revise` corrects the weight of a piece that has been counted in or out, what the box should
  weigh is put right at that piece's next count.
- A new tolerance applies to past weighings too.
- Only `add`, and `scale` with a number, create the records file.
