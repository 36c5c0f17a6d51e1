# Notes

## Open questions
SPEC.md is a short brief. These are the choices that move money, and the owner should confirm them.

1. **When did a loss happen?** A survey only shows that it happened by that day. For the risk
   clause, the losses found up to a stand's first downgrading survey date from the start of the
   infestation, and later ones from the day they were found. For a deadline it is always the day
   they were found, so a late buyer also bears decay that nobody recorded before the deadline.
2. **How far does a missed deadline reach?** While overdue wood is standing, every new loss in that
   stand is the buyer's, since beetles spread from it. Once it is cut, the risk clause applies again.
3. **Does a substitute replace the salvage wood, or come on top?** On top: the buyer still clears the
   damaged wood at its new price, and is offered the volume again at the agreed grade and price.
4. **What is comparable and healthy?** The same species, at the same grade or a better one, in a
   stand where no survey has found beetles. A stand that was never surveyed counts as healthy.
5. **Can a later record undo a loss?** No. A survey that finds less than an earlier one changes
   nothing, and a harvest of more sound wood than the surveys left is refused. To withdraw a
   finding, the forester corrects that survey.

## Rules that must always hold
1. Wood that was cut before the infestation keeps its agreed price.
2. Decay after a missed cutting deadline falls on the buyer.
3. Repeated surveys never downgrade the same volume twice for one loss.
4. A protected or already sold stand is never offered as a substitute, and nor is an infested one.
5. No wood is lost or invented: every contracted cubic metre is either cut or on the cutting list,
   and no substitute wood is promised twice.
6. Only a loss that the seller bears lowers the price. No loss raises it, or takes it below what the
   wood is still worth.
