# Notes

## Open questions
None.

## Rules that must always hold
1. Wood that was cut before the infestation keeps its agreed price.
2. Decay after a missed cutting deadline falls on the buyer, even if the overdue wood is gone before
   the survey.
3. Repeated surveys never downgrade the same volume twice for one loss. No more of a lot is listed as
   salvage, at any grade or worse, than its latest survey found.
4. A protected or already sold stand is never offered as a substitute, even respelled in case, spacing
   or characters that don't show. Nor is an infested one.
5. No wood is lost or invented: every contracted or accepted cubic metre is either cut or on the
   cutting list. No wood is promised twice: accepted and offered wood never exceed a stock.
6. Only a loss that the seller bears lowers the price. No loss raises it, or takes it below what the
   wood is still worth.
7. Unless a deadline was missed, the buyer never bears a loss dated before that wood was accepted.
8. Accepting all of a signed sale's offers on the day of the revision leaves its revised price
   unchanged, and nothing on offer.
9. An extension never brings a deadline forward, or takes one past the `cut_by` of that wood's stand
   or acceptance.
10. After the signing, a clean survey on the day of a stand's last load gives the same figures as on
    the next day, if it's the only survey from then on.

## Other rules
These are the ones that neither SPEC.md nor README.md gives.

### The date of a loss
- The losses found up to a stand's first downgrading survey date from the start of the infestation. A
  later one, whether it's new damage, further decay or a load, dates from the earliest `infested_since`
  in that day's surveys of the stand, or else from the day it was found.
- The risk is the buyer's on the day that it passes.
- An old attack ends on a day, by the signing, when the stand has surveys and all are clean. Its surveys
  of earlier days then date neither its infestation nor its first damage. On any other day, a clean
  survey only corrects volumes. A later survey that repeats the old `infested_since` still counts.

### Surveys and loads
- A survey is of a lot if it has a damage line for it, even of volume 0, or is clean. A clean survey
  finds 0 in every lot. Of two surveys on one day, the larger finding counts at each grade.
- For each lot and each lower grade, a survey's volume at that grade or worse is corrected by every
  later survey of the lot. The loads in between include those of the earlier day, and not of the later.
- In correcting, a survey counts as having found at least its own day's loads at each grade or worse:
  the larger of the two figures, and not their sum. One that ends an old attack still finds 0.
- Losses, prices, deadlines and substitutes follow from the corrected volumes. Surveys as entered still
  date the infestation and its first damage.
- In an infested stand, a load that is graded worse than the surveys explain is a loss, found on that
  day. Wood that is graded better than it was contracted keeps its agreed price.
- Where a record doesn't say which trees, the worst damage is placed first, and the oldest damage decays
  or is cut first. Among the acceptances of one stock, it's then the one with the earliest `cut_by`, then
  the earliest date, then the lot first in the contract, then the larger volume.
- Two equal loads both count, and so do two equal acceptances. A repeated decline or extension changes
  nothing.

### Deadlines
- A deadline is missed on the day after it, and that goes by the day on which a loss was found.
- An acceptance's missed deadline counts throughout its stand. One that was cut in time misses none, so
  its `cut_by` doesn't count against the other accepted wood there.
- A substitute is due on the `cut_by` of the stand it replaces, or `salvage_days` after the revision
  if that is later.

### Prices
- A salvage price above what the wood was worth leaves its price as it was.
- Each lot, each acceptance and each offer is rounded to the cent once, with half a cent going up.

### Substitutes
- A substitute is of the same species, at the same grade or a better one, in a stand where no survey has
  ever found beetles, even in an attack that has ended. A stand that was never surveyed is healthy.
- A lot is owed wood only when that leaves its grade, and not again when it decays further. It's offered
  what it's owed, less `replaced` and all that was accepted for it.
- The best lots choose first, in the contract's order, and take the nearest grade. A decline doesn't
  change that order, even if a lot then goes short.

### The lines of a revision
- Acceptances of one stock share a line where they'd differ only in volume. On each day, accepted wood
  is listed after the contract's, in the register's order.

### What is refused
- A sale is refused if anything is declared twice, if a contracted stand is protected, or if its clause
  passes the risk before the signing.
- It's refused if a species has a higher salvage price for a worse grade, naming the species and both
  grades. Equal prices pass. A loss to a grade with no salvage price is refused, whoever bears it.
- A record is refused if it's dated after the revision, or needs more wood than is standing. That goes
  even for a survey that a later one corrects. A load needs its wood at its own grade or a better one.
- A harvest is refused if it's before the signing, or of wood that is neither contracted nor accepted yet.
- A damage line of a species that the buyer has in its stand is refused, even with volume 0, unless it
  names a contracted lot there or a stock with an acceptance of any date. The buyer has a species that is
  contracted there, or was accepted before the survey's day.
- A line of any other species has to name some of the stand's stock, in a contracted stand or after the
  day of its first acceptance, since a misspelling would drop a loss.
- An acceptance or a decline is refused if its lot isn't contracted or its stand isn't registered. So is
  an acceptance if:
  - it's dated before the signing, is due before its date, or has volume 0;
  - its price isn't the lot's, or `cut_as` is worse than the lot's grade;
  - its stand is protected, sold or in the contract, or a survey on or before its date found beetles
    there;
  - acceptances add up to more than the stock.
- An extension is refused if it's dated before the signing, if its `cut_by` is before its date, or if its
  stand has neither contracted nor accepted wood. Lots with no volume don't count, but an acceptance
  that is later than the extension does.

### Names
- Two stands, species or grades are refused if their names differ only in case, in the kind or length of
  their spaces, or in characters that don't show. A sale doesn't say its language, so i, ı, I and İ are
  one letter for this, and a dot above it doesn't count. Any other difference makes two names.
- The characters that don't show are those that Unicode calls default ignorable, and every control
  character that isn't a kind of space. A name of nothing else is blank, and is refused.
