# Notes

## Open questions about the spec
- **Should a finished season that a tiebreaker decides say "certain"?** The spec allows the label only when points bounds prove it, so teams that end level on points are "likely" and "unlikely", even with nothing left to play.
- **What does "matter most" mean?** Here it's how far a match's result is expected to move a team's chances. A match that's all but over matters little, however big it was at kick-off.
- **How much do the score and a dismissal change a scoring rate?** The spec gives no numbers. The defaults are round figures that weren't fitted to any data, and a snapshot can replace them.

## Rules that must always hold
1. Every trial fills each place exactly once.
2. Goals already scored never change.
3. A team is called certain or eliminated only when points bounds prove it, so no later result can make the label false.
4. A result that merely never appeared in the trials is shown as unlikely, never as impossible, and one that always appeared is never shown as certain for that reason.
5. More points always finish higher, and teams level on points are separated by the league's tiebreakers, in the league's order.
6. The same snapshot and options always give the same odds.
