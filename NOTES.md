# Notes

## Open questions
**Does a clean survey end an old attack if another survey finds damage on the same day?** It does, and
the larger finding still counts, so that damage belongs to a new attack. If the day is the signing,
the risk passes on it and no survey from then on gives an earlier `infested_since`, the buyer so
bears wood that an earlier survey had already found damaged. The alternative is for an attack to end
only on a day when all the stand's surveys are clean.

## Rules that must always hold
1. Wood that was cut before the infestation keeps its agreed price.
2. Decay after a missed cutting deadline falls on the buyer, even if the overdue wood is gone before
   the survey.
3. Repeated surveys never downgrade the same volume twice for one loss. No more of a lot is listed as
   salvage, at any grade or worse, than its latest survey found.
4. A protected or already sold stand is never offered as a substitute, and nor is an infested one.
5. No wood is lost or invented: every contracted cubic metre is either cut or on the cutting list,
   and no substitute wood is promised twice.
6. Only a loss that the seller bears lowers the price. No loss raises it, or takes it below what the
   wood is still worth.

## Other rules
The owner settled these:
- **When a loss happened.** For the risk clause, the losses found up to a stand's first downgrading
  survey date from the start of the infestation. A later one, whether it's new damage, further decay
  or a load, dates from the earliest `infested_since` in that day's surveys of the stand, or else
  from the day it was found. A missed deadline outranks that, and goes by the day it was found.
- **How far a missed deadline reaches.** While overdue wood is standing, every new loss in that stand
  is the buyer's. Once it's cut, that goes on up to and including the day of the stand's first survey
  on or after the day it was cut. Any survey of the stand counts, however long afterwards.
- **A substitute comes on top of the salvage wood.** The buyer still clears the damaged wood at its
  new price, and is offered the volume again at the agreed grade and price.
- **Comparable and healthy** is the same species, at the same grade or a better one, in a stand where
  no survey has ever found beetles. A stand that was never surveyed counts as healthy.
- **A later survey corrects an earlier one,** since wood doesn't heal.
  - For each lot and each lower grade, a survey's volume at that grade or worse counts only up to what
    every later survey of the lot found at that grade or worse, plus the loads recorded as cut at that
    grade or worse in between. Those include the loads of the earlier day, and not those of the later.
  - A survey is of a lot if it has a damage line for it, even of volume 0, or is clean. A clean survey
    has no damage lines and no `infested_since`, and finds 0 in every lot.
  - Losses, prices, deadlines and substitutes follow from the corrected volumes. Surveys as entered
    still date the infestation and its first damage, and one that reports more wood than is standing
    is still refused.
  - A load alone corrects nothing. One that is graded better than the surveyed wood is taken to be
    other trees, and is refused if no such trees are left.
- **Salvage prices can't rise as the grade falls.** A sale in which a species has a higher one for a
  worse grade is refused, naming the species and both grades. Equal prices pass.
- **A clean survey on or before the day of signing ends an old attack.** The stand's surveys of
  earlier days then date neither its infestation nor its first damage. After the signing, a clean
  survey only corrects volumes. A later survey that repeats the old `infested_since` still counts.
- **The risk for a substitute passes on the contract's own date.** Under `at_signing`, the buyer so
  bears an attack that began before the stand was offered.
- **The risk can't pass before the signing.** A clause with an earlier date is refused.

The finer ones:
- The risk is the buyer's on the day that it passes. A deadline is missed on the day after it.
- Damaged wood is due `salvage_days` after it's first found, or after the signing if that is later,
  and never later than the stand's `cut_by`. Further decay doesn't restart the clock.
- When a record doesn't say which trees, it's the damaged wood that decays further before sound wood
  does, and the oldest damage that decays or is cut first.
- On one day, surveys come before harvests. Of two surveys, the larger finding counts at each grade,
  also when they correct an earlier one.
- In an infested stand, a harvest that is graded worse than the surveys explain is a loss, found on
  that day. Wood that is graded better than it was contracted keeps its agreed price.
- A salvage price above what the wood was worth leaves its price as it was. A loss to a grade with
  no salvage price is refused, whoever bears it.
- Substitutes are offered only for wood that left its contracted grade at the seller's risk. The
  best lots choose first, in the contract's order, and take the nearest grade.
- A substitute is due on the `cut_by` of the stand it replaces, or `salvage_days` after the revision
  if that is later.
- Each lot and each substitute is rounded to the cent once, with half a cent going up.
- A sale is refused if a record needs more wood than is standing or is dated after the revision, if
  a harvest is outside the contract or before the signing, if a contracted stand is protected, if
  anything is declared twice, or if two declared names differ only in case, in the kind or length of
  their spaces, or in characters that don't show. Any other difference makes two names.
