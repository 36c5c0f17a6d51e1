# Timber sale after beetles

A library that revises a standing timber contract after bark beetle surveys downgrade the trees. It
assigns each loss of grade to the seller or the buyer, reprices the salvage wood and offers
substitute stands. It returns an amended cutting list, salvage deadlines and the change in price.

## The command

    stet build
    tmp/main examples/sale.json
    tmp/main --json < examples/sale.json

The first run prints [examples/revision.txt](examples/revision.txt). The exit code is 1 for a sale
that is malformed or contradicts itself, 2 for a wrong option or an unreadable file, and 3 if the
output was lost.

## The library
`timber.revise` takes a `Sale` and returns a `Revision`, or fails with a `Problem` that says which
record is at fault. It reads no file and no clock. [timber.stet](timber.stet) lists the public types.
In another project, run `stet add THIS_FOLDER forest/timber`, and then:

```stet
import forest/timber { Sale }

pub fn summary(source: Str) -> Text {
  revision = timber.revise(Sale.from_json(source))
  "{revision.losses.size} losses change the price by {revision.price.change}"
}
```

## A sale
[examples/sale.json](examples/sale.json) is a whole one, and [src/sale.stet](src/sale.stet) has the
types. Volumes are cubic metres, with three decimals and up to a million on a line. Prices are for a
cubic metre, with two decimals and up to ten million.

| Field | Holds |
|-|-|
| `as_of` | The day of the revision. |
| `grades` | Your own grade names, from the best to the worst. |
| `contract` | The day it was `signed`, the `salvage_days` allowed for clearing damaged wood, and its `stands`, each with a `cut_by` date and `lots` by species and grade. `risk_passes` is `"at_signing"`, `"at_felling"` or `{"on": "2026-07-01"}`. |
| `salvage_prices` | What downgraded wood fetches, by species and new grade. |
| `register` | The owner's stands, in the order they should be offered. Each is `available`, `protected` or `sold`, and lists the `stock` that stands there now, plus any accepted wood that has been cut. For a stand that wood was accepted from, see [below](#accepted-and-declined-substitutes). |
| `surveys` | **All** the damaged wood that is **still standing** in a lot that morning, not just what's new. `infested_since` is the team's estimate of when the attack began. |
| `harvests` | Wood that was cut. Give damaged wood its `cut_as` grade, or it counts as sound. |
| `acceptances`, `declines` | The buyer's answers to earlier offers, as [below](#accepted-and-declined-substitutes). |
| `extensions` | More time for a stand's salvage, as [below](#more-time-for-salvage). |

A sale is refused if two of its stands, species or grades have names that differ only in case, in
spacing or in characters that don't show, such as control characters. A sale doesn't say its language,
so **i, ı, I and İ count as one letter** there. Two stands can't be called Kızıl and Kizil, even if they
really are two, so give one of them a longer name.

In a survey or a harvest, `grade` names the lot, so it stays the contracted grade however far the wood
has decayed. The new losses of a survey's day date from its `infested_since`, so repeat that date only
where the new damage comes from that attack. [NOTES.md](NOTES.md) has the finer rules.

Where a stand has a contracted lot of a species, or wood of it that was accepted before the survey's
day, a damage line of that species is refused unless it names a contracted lot there or a stock with an
acceptance. **Enter beetles in the unsold grades by `infested_since` alone.**

A later survey of a lot corrects an earlier one, which then counts only up to what the later one found
and what was cut as damaged in between. A clean survey, with no `damage` lines and no
`infested_since`, finds 0 in every lot. Any other corrects only the lots that it has a line for, even
of volume 0.

Surveys come before that day's loads. But in correcting, a survey counts as having found at least the
loads that were cut as damaged on its own day, at each grade or worse. That is the larger of the two
figures, and not their sum. So a clean survey may share its day with the last load, but **date a survey
the next day if it finds damage still standing after the day's cutting.**

A clean survey on or before the day of signing also ends an old attack. It finds 0 whatever is cut that
day, and the stand's surveys of earlier days no longer date its infestation. A stand in which any
survey found beetles is still never offered as a substitute.

A load alone corrects nothing, since it may be other trees. If 100 m3 is surveyed as C and cut as B,
both count as lost and the C stays on the cutting list, where it goes overdue. **So survey a stand
once its salvage is done.**

While overdue wood is standing, every new loss in its stand is the buyer's. After that wood is cut,
the stand's losses stay the buyer's up to and including the day of its first survey on or after the
day of the cutting. Any survey of the stand counts, however long afterwards.

## Accepted and declined substitutes
The revised price assumes that the buyer accepts every open offer. Before the next revision, add a
record of each answer, and leave the contract as it was signed. In the example, the buyer takes Ridge
for North, and doesn't want it for Brook:

```json
"acceptances": [
  {"date": "2026-09-01", "stand": "Ridge", "replaces": "North", "species": "spruce", "grade": "A",
   "cut_as": "A", "volume": 120, "price": 110, "cut_by": "2026-12-31"}
],
"declines": [{"replaces": "Brook", "species": "spruce", "grade": "B", "stand": "Ridge"}],
```

An acceptance is an offer as `--json` prints it, plus a `date`. Its `volume` and `cut_by` may differ
from the offer's. Keep its stand `available`, and keep the accepted wood in its `stock` even once it's
cut. The rest of that stock may still be offered.

**If the rest of the stand is then sold elsewhere or protected, cut its `stock` down to the accepted
wood,** with a volume of 0 for every other species and grade. Nothing more is then offered from it.
Leave it `available`: a status has no date, so an acceptance from a `sold` or `protected` stand is
refused.

From its date, accepted wood is treated like a contracted lot, but its risk never passes before that
date. Surveys, harvests and the revision name it by its own stand and real grade, which here is Ridge,
spruce A. If it loses that grade at the seller's risk, the lot it replaced is owed the volume again.
What was accepted beyond a lot's due stands, and is listed under `surpluses`.

A decline doesn't change the order in which lots choose: the best go first, in the contract's order.
So a lot that declined one stand can go short, although an earlier lot could have taken that stand and
left it another. The forester may record acceptances that share the stands another way, since an
acceptance needn't follow an offer.

**A damage line for a stock with accepted wood counts the accepted wood alone,** and is refused if less
of that is standing. Damage to its unsold trees can't be given a volume, so enter those beetles by
`infested_since` alone.

`agreed` stays the signed contract's price, and `accepted` is the acceptances at their prices.
`revised` is `agreed` + `accepted` - `reduction` + `substitutes`, and `change` is from `agreed`.

## More time for salvage
When the seller allows longer for a stand's salvage, record the `date` on which that was agreed and the
new `cut_by`. In the example, North's salvage would otherwise be due on 10 July:

```json
"extensions": [{"stand": "North", "date": "2026-07-01", "cut_by": "2026-09-15"}],
```

The stand's salvage, contracted or accepted, is then due on that day if it would otherwise be due
earlier, and so is damage that is found later. Of several extensions, the latest `cut_by` counts.
Salvage is never due after the `cut_by` of its contracted stand or its acceptance. Sound wood, offers
and other stands keep their deadlines.

An extension that is agreed after a deadline was missed gives the wood its new day, but doesn't undo
the delay. The stand's losses stay the buyer's up to and including the day of its first survey on or
after the day of the agreement. **So survey the stand on the day of a late extension.**

An extension is refused if its stand has neither contracted nor accepted wood, if it's dated before the
signing or after the revision, or if its `cut_by` is before its date.

## What is proved, and what is tested
These are proved of every revision that `timber.revise` returns. The numbers are those of the rules
in NOTES.md, and [src/rules.stet](src/rules.stet) is the place to start reading the claims. Parts of
rules 2 and 7 need facts that a revision doesn't show, so they're claimed of the lots' histories, in
[src/history.stet](src/history.stet) and its proofs. In rules 1 to 3, 6 and 9, a lot may also be all
the wood accepted from one stock.

1. **Early cutting.** Wood that was cut before the surveys' first sign of beetles keeps its agreed
   grade and price. An old attack that has ended doesn't count. Later wood counts as damaged only if a
   harvest record of that day gives it that grade.
2. **Who bears a loss.** The buyer does, if it's found while wood in that stand is overdue. That goes
   on after the wood is cut or extended, up to and including the day of the stand's first survey from
   then on. The buyer is blamed for delay at no other time. Any other loss follows the risk clause and
   rule 7, for the date that the surveys give it.
3. **No double counting.** For each lot, and the wood at any lower grade or worse:
   - No more of it is left to cut than the lot's latest survey found, or the larger of that day's.
   - The losses that brought wood down that far add up to just that wood, cut or standing.
   - They cover at least what each survey found, once later ones have corrected it. An old attack that
     has ended doesn't count.
   - No correction takes a survey of the day of signing or later below the loads that bear it out,
     from its own day up to and including that of the lot's next survey.

   This is about volumes, and not trees. Until a later survey corrects it, a load that is graded
   better than it was surveyed counts as a second loss.
4. **Substitutes.** A stand that is protected, sold, in this contract or found infested is never
   offered under that name, and nor is a stand for a lot that declined it. An offer has the lot's
   species and agreed price, no worse a grade, and at least `salvage_days` to cut it. Refusing a second
   spelling of a name is only tested.
5. **No wood is lost or promised twice.**
   - Every contracted or accepted cubic metre is either cut or on the cutting list, and each day's cut
     volume is what the harvest records say. The list's only other lines are the offers, once each.
   - Accepted and offered wood together stay within each stock.
   - A lot is owed what left its grade at the seller's risk, less `replaced` and what was accepted for
     it. That is all offered or listed as a shortfall, and what was accepted beyond it is a surplus.
     The lot is owed more only if the seller bears a loss in a stock that was accepted for it.
   - A lot goes short only once all the comparable stock that it may be offered is accepted or offered.
6. **Prices.**
   - A lot's wood costs what was agreed, less exactly the listed losses that the seller bears.
   - No wood costs more than was agreed, or is reduced below its salvage price. If the seller bears all
     of a lot's losses, its damaged wood costs at most that price.
   - The totals follow from the lots, the acceptances and the offers, each rounded once. The reduction
     for accepted wood is proved only to within a cent for each acceptance.
7. **Accepted wood.** Unless a deadline was missed, the buyer bears no loss dated before its stock's
   first acceptance. Accepted wood costs more than it's now worth only if the buyer bears a loss in
   that stock, either for a delay or dated from that wood's acceptance on.
8. **Accepting every offer** keeps the price and leaves nothing on offer. This is only tested.
9. **Deadlines and extensions.** Sound wood is due on the `cut_by` of its stand or acceptance, and
   salvage is never due after that. Within that limit, salvage is due `salvage_days` after one of its
   lot's losses was found, or after the signing if that is later. If its stand's extensions run
   longer, it's due on their latest `cut_by`. This doesn't cover offers, which may be due after the
   stand that they replace.

It's also proved that losses and cuts are listed by date, and that the salvage deadlines add up each
stand's salvage for each day, and are overdue only after that day. No sale is revised if its clause
passes the risk before the signing, if a species has a higher salvage price for a worse grade, if a
damage line of a species that the buyer has in its stand names neither a contracted lot nor an accepted
stock, or if an acceptance or an extension has one of the faults that NOTES.md lists.

These are only tested:
- **The day on which each loss is found, and which loss starts the clock for which wood.** So the exact
  salvage deadline isn't proved, and rule 2 takes both that deadline and that day as given.
- **Each loss's exact volume and value,** within the bounds of rules 3 and 6, and how much of a day's
  harvest gets each grade. So where both parties bear losses in a lot, the seller's share isn't proved.
- **Which acceptance is hit or cut first** when several share a stock, and that none is cut before its
  date. A line's agreed price and deadline are proved to be those of one of them.
- **How much is owed again** when accepted wood loses its grade.
- **That a clean survey on the day of the last load** gives the same figures as on the next (rule 10).
- **Which stands are offered,** which lot goes short, and an offer's exact deadline.
- **That one more extension makes nothing due sooner,** and that a sale without any keeps its figures.
- **That a valid sale is accepted,** and the other input checks, reading JSON, the printed report and
  the command. The proofs say nothing about a sale that is refused, or a call that panics. Overflow and
  indexes are checked at run time.

The tests compare whole revisions with a model that follows each log by itself. Their generated sales
have up to three stands, lots of two species and two grades, fractional volumes, surveys that correct
each other, overdue wood that gets cleared, a register whose stock the lots compete for, declines,
acceptances that share a stock which is then attacked, and extensions that come in time or too late.
The built program is run on 5,000 stands with 110,000 surveys, 10,000 acceptances and 50,000 declines,
and on as many stands with 100,000 extensions. Each takes about a second.
