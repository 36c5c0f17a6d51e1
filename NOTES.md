# Notes

## Open questions
None.

## Rules that must always hold
1. Wood that was cut before the infestation keeps its agreed price.
2. Decay after a missed cutting deadline falls on the buyer, even if the overdue wood is gone before
   the survey.
3. Repeated surveys never downgrade the same volume twice for one loss. No more of a lot is listed as
   salvage, at any grade or worse, than its latest survey found.
4. A protected or already sold stand is never offered as a substitute, even respelled in case, spacing
   or characters that don't show. Nor is an infested one.
5. No wood is lost or invented: every contracted or accepted cubic metre is either cut or on the
   cutting list. No wood is promised twice: accepted and offered wood never exceed a stock.
6. Only a loss that the seller bears lowers the price. No loss raises it, or takes it below what the
   wood is still worth.
7. Unless a deadline was missed, the buyer never bears a loss dated before that wood was accepted.
8. Accepting all of a signed sale's offers on the day of the revision leaves its revised price
   unchanged, and nothing on offer.
9. An extension never brings a deadline forward, or takes one past the `cut_by` of that wood's stand
   or acceptance. A sale without extensions keeps its figures.
10. After the signing, a clean survey on the day of a stand's last load gives the same figures as on
    the next day, if it's the only survey from then on.

## Other rules
The owner settled these:
- **When a loss happened.** For the risk clause, the losses found up to a stand's first downgrading
  survey date from the start of the infestation. A later one, whether it's new damage, further decay
  or a load, dates from the earliest `infested_since` in that day's surveys of the stand, or else
  from the day it was found. A missed deadline outranks that, and goes by the day it was found.
- **How far a missed deadline reaches.** While overdue wood is standing, every new loss in that stand
  is the buyer's. Once it's cut, that goes on up to and including the day of the stand's first survey
  on or after the day it was cut. Any survey of the stand counts, however long afterwards.
- **A substitute comes on top of the salvage wood.** The buyer still clears the damaged wood at its
  new price, and is offered the volume again at the agreed grade and price.
- **Comparable and healthy** is the same species, at the same grade or a better one, in a stand where
  no survey has ever found beetles. A stand that was never surveyed counts as healthy.
- **A later survey corrects an earlier one,** since wood doesn't heal.
  - For each lot and each lower grade, a survey's volume at that grade or worse counts only up to what
    every later survey of the lot found at that grade or worse, plus the loads recorded as cut at that
    grade or worse in between. Those include the loads of the earlier day, and not those of the later.
  - The later survey counts as having found at least the loads recorded as cut at that grade or worse
    on its own day: the larger of the two figures, and not their sum. This holds only for correcting,
    and a survey that ends an old attack still finds 0.
  - A survey is of a lot if it has a damage line for it, even of volume 0, or is clean. A clean survey
    has no damage lines and no `infested_since`, and finds 0 in every lot.
  - Losses, prices, deadlines and substitutes follow from the corrected volumes. Surveys as entered
    still date the infestation and its first damage, and one that reports more wood than is standing
    is still refused.
  - A load alone corrects nothing. One that is graded better than the surveyed wood is taken to be
    other trees, and is refused if no such trees are left.
- **Salvage prices can't rise as the grade falls.** A sale in which a species has a higher one for a
  worse grade is refused, naming the species and both grades. Equal prices pass.
- **An old attack ends on a day, by the signing, when all the stand's surveys are clean.** Its surveys
  of earlier days then date neither its infestation nor its first damage. On any other day, a clean
  survey only corrects volumes. A later survey that repeats the old `infested_since` still counts.
- **The risk can't pass before the signing.** A clause with an earlier date is refused.
- **Accepted wood follows every rule for a contracted lot,** from the morning of its date, with its own
  price and `cut_by`. It's named by its own stand and real grade.
  - Its risk passes as the clause says, but never before its date. A missed deadline outranks that,
    throughout its stand.
  - Acceptances of one stock share their surveys and loads. Where no other rule says which trees, it's
    the acceptance with the earliest `cut_by`, then the earliest date, then the lot first in the
    contract, then the larger volume. The worst damage is placed first.
  - If it leaves its real grade at the seller's risk, that volume is owed again to the lot it replaced.
- **A lot is offered what it's owed, less `replaced` and all that was accepted for it.** What was
  accepted beyond what's owed after `replaced` stands, and is listed as a surplus. A stock's
  unaccepted rest may still be offered, but a stand is never offered for a lot that declined it.
- **An acceptance or a decline is refused** if its lot isn't contracted or its stand isn't registered.
  So is an acceptance if:
  - it's dated before the signing or after the revision, is due before its date, or has volume 0;
  - its price isn't the lot's, or `cut_as` is worse than the lot's grade;
  - its stand is protected, sold or in the contract, or a survey on or before its date found beetles
    there;
  - acceptances add up to more than the stock.
- **A decline doesn't change the order in which lots choose,** even if a lot then goes short.
- **An acceptance that was cut in time misses no deadline,** so its `cut_by` doesn't count against the
  other accepted wood in its stand.
- **Two equal acceptances both count,** as two equal loads do.
- **A damage line of a species that the buyer has in its stand is refused,** even with volume 0, unless
  it names a contracted lot there or a stock with an acceptance of any date. The buyer has a species
  that is contracted there, or was accepted before the survey's day.
- **A line of any other species has to name some of the stand's stock,** in a contracted stand or after
  the day of its first acceptance, since a misspelling would drop a loss.
- **An extension moves its stand's salvage to its `cut_by`,** if that would otherwise be due earlier.
  - It covers contracted and accepted wood, and damage that is found later. Of several, the latest
    `cut_by` counts.
  - If it goes past the `cut_by` of the wood's stand or acceptance, the wood is due on that day.
  - Sound wood, offers and other stands keep their deadlines.
  - It's refused if its stand has neither contracted nor accepted wood, if it's dated before the
    signing or after the revision, or if its `cut_by` is before its date.
  - It may be dated before its stand's first acceptance. A contracted stand whose lots have no volume
    has no wood to extend.
- **An extension doesn't excuse a deadline that was already missed.** It's in time if it's agreed by
  the day that the wood is due. After a later one, the wood is listed as open, with its new day. But
  the losses found while it was overdue stay the buyer's, and so do those up to and including the day
  of the stand's first survey on or after the day of the agreement.
- **Any overdue salvage misses a deadline,** however little of it the loads have left.
- **A load never shows an infestation.** Until the surveys date one, it counts as sound however it was
  graded, and doesn't keep its stand from being offered.
- **A survey with no `damage` field has no damage lines,** and a revision doesn't say that a survey was
  corrected.
- **A record can't say that worse damage is in other trees.** It's taken as further decay of the wood
  that was already damaged, which keeps its deadline.

The finer ones:
- The risk is the buyer's on the day that it passes. A deadline is missed on the day after it.
- Without an extension, damaged wood is due `salvage_days` after it's first found, or after the signing
  if that is later, and never later than the stand's `cut_by`. Further decay doesn't restart the clock.
- When a record doesn't say which trees, it's the damaged wood that decays further before sound wood
  does, and the oldest damage that decays or is cut first.
- On one day, surveys come before harvests. Of two surveys, the larger finding counts at each grade,
  also when they correct an earlier one.
- In an infested stand, a harvest that is graded worse than the surveys explain is a loss, found on
  that day. Wood that is graded better than it was contracted keeps its agreed price.
- A salvage price above what the wood was worth leaves its price as it was. A loss to a grade with
  no salvage price is refused, whoever bears it.
- Substitutes are offered only for wood that left its contracted grade at the seller's risk. The
  best lots choose first, in the contract's order, and take the nearest grade.
- A substitute is due on the `cut_by` of the stand it replaces, or `salvage_days` after the revision
  if that is later.
- Each lot, each acceptance and each offer is rounded to the cent once, with half a cent going up.
- A repeated decline or extension changes nothing.
- Acceptances of one stock share a line of the revision where they'd differ only in volume. On each
  day, accepted wood is listed after the contract's, in the register's order.
- A sale is refused if a record needs more wood than is standing or is dated after the revision, if
  a harvest is of wood that is neither contracted nor accepted yet, or is before the signing, if a
  contracted stand is protected, if anything is declared twice, or if two declared names differ only
  in case, in the kind or length of their spaces, or in characters that don't show. For this,
  i, ı, I and İ are one letter, and a dot above it doesn't count. Any other difference makes two names.
- The characters that don't show are those that Unicode calls default ignorable, and every control
  character that isn't a kind of space. A name of nothing else is blank, and is refused.
