# Notes

## Open questions
SPEC.md is silent on these. Each says what the program does until the owner decides.

- **When is a change lasting?** When a box's two latest weighings are both too light or both too
  heavy. They can be a minute apart, so staff can confirm a change at once.
- **Which table is the next one?** Tables are numbered, and two are neighbors if their numbers are
  the same or differ by one. There's no floor plan.
- **How small is a small set, and how few are a few boxes?** Up to three pieces, and five boxes.
- **What is the scale's tolerance?** The most that two weighings of an unchanged box can differ by.
  It's 1 g until it's set.

## Rules that must always hold
1. Whatever I'm told to look for accounts for the box's change in weight, within the scale's
   tolerance.
2. Only a hand count changes what a box is recorded as holding, or what it should weigh. Counting
   some of its pieces never hides the loss of others.
3. A game that was counted below its playable minimum stays off the shelf list until a count shows
   that it's been restocked. Every other game is on the list.
4. One odd weighing never sends me to open a box, and a lasting change is never left unmentioned.
5. I'm only sent to another game's box if it gained the matching weight on the same night, at the
   same table or the next.
6. Nothing that I was told is recorded gets lost, even if the power fails or a colleague is
   recording something at the same moment.
