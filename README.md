# Timber sale after beetles

A forest owner has sold standing timber, and then bark beetles lower its grade. This library, with its
small command, works out what that does to the contract. The forester gives it the contract, the surveys
and the harvest records. It says whether the seller or the buyer bears each loss, reprices the damaged
wood, and offers healthy stands in its place. It returns an amended cutting list, the deadlines for
clearing the damaged wood, and the change in price.

## Revising a sale
Build the command, and give it a sale as a JSON file or on standard input:

    stet build
    tmp/main examples/sale.json
    tmp/main --json < examples/sale.json

The first run prints [examples/revision.txt](examples/revision.txt), and the second prints the same
revision as JSON. These are the first and last parts of that report:

```text
Losses
found       stand  lot       grade        m3  lost/m3  borne by
2026-06-10  North  spruce A  A to B  120.000    38.00  seller, before the risk passed
2026-08-20  North  spruce A  B to C   40.000    34.00  buyer, after a missed deadline
2026-08-20  Brook  spruce B  B to C   50.000    52.00  seller, before the risk passed

Price
agreed           73,250.00
seller's losses  -7,160.00
substitutes      15,900.00
revised          81,990.00
change           +8,740.00
```

In the stand North, 120 m3 fell from grade A to B at the seller's risk. The buyer left 40 of them
standing past their deadline, and so bears their fall to C. The price still rises, because the buyer
takes the substitutes as well as the damaged wood.

The exit code is 1 for a sale that is malformed or contradicts itself, 2 for a wrong option or an
unreadable file, and 3 if the output was lost.

To use the library from another project, run `stet add THIS_FOLDER forest/timber` there, and then write:

```stet
import forest/timber { Sale }

pub fn summary(source: Str) -> Text {
  revision = timber.revise(Sale.from_json(source))
  "{revision.losses.size} losses change the price by {revision.price.change}"
}
```

`timber.revise` takes a `Sale` and returns a `Revision`, or fails with a `Problem` that says which
record is at fault. It reads no file and no clock. [timber.stet](timber.stet) lists the public types.

## Who bears a loss
A *lot* is the wood of one species and grade that was sold in one stand. A *loss* is some of it falling
to a worse grade, and *salvage* is the damaged wood that the buyer then has to clear.

The seller bears a loss that happened before the risk passed, and the buyer bears any other. The first
damage in a stand counts as having happened when the attack began. Wood that was cut before then keeps
its agreed price.

Salvage is due `salvage_days` after it's first found, or after the signing if that is later, and never
after its stand's `cut_by`. While overdue wood is standing, every new loss in that stand is the buyer's,
whatever the contract says of the risk. Once the wood is cut, that goes on up to and including the day
of the stand's first survey on or after the day of the cutting, however long afterwards that is.

When the buyer bears a loss, the price stays as it was. When the seller does, the price falls by what
the wood has lost. The buyer still clears that wood, and is offered its volume again from a healthy
stand, at the agreed grade and price. [NOTES.md](NOTES.md) has the finer rules.

## The parts of a revision
| Field | What it holds |
|-|-|
| `as_of` | This is the day of the revision. |
| `losses` | Each is a volume that fell `from` one grade `to` another. It has the `value_lost` on a cubic metre, the days that it `happened` and was `found`, the party that it's `borne_by`, and the `ground` for that. |
| `harvested` | This is the wood that is already cut, with the grade and the price that it was settled at. |
| `substitutes` | These are the open offers. Each is wood from another `stand`, for a lot in the stand that it `replaces`. |
| `shortfalls` | This is what a lot is owed, but no stand can supply. The report calls it "Without a substitute". |
| `surpluses` | This is what the buyer accepted for a lot beyond what it's owed. Those acceptances still stand. |
| `cutting_list` | This is all that is left to cut, with the most urgent first. A line's `kind` is `sound`, `salvage` or `substitute`, and it's to be cut by `cut_by` as the grade `cut_as`. |
| `salvage_deadlines` | These add up each stand's salvage for each day that some is due, and say whether it's overdue. |
| `price` | `agreed` is the signed contract's price, `accepted` is the acceptances at their prices, `reduction` is for the seller's losses, and `substitutes` is for the open offers. `revised` is `agreed` + `accepted` - `reduction` + `substitutes`, so it assumes that every offer is accepted. `change` is `revised` - `agreed`. |

## The parts of a sale
[examples/sale.json](examples/sale.json) is a whole sale, and [src/sale.stet](src/sale.stet) has the
types. Volumes are cubic metres, with three decimals and up to a million on a line. Prices are for a
cubic metre, with two decimals and up to ten million.

| Field | What it holds |
|-|-|
| `as_of` | This is the day of the revision. |
| `grades` | These are your own grade names, from the best to the worst. |
| `contract` | This has the day it was `signed`, the `salvage_days`, and its `stands`, each with a `cut_by` date and `lots`. `risk_passes` is `"at_signing"`, `"at_felling"` or `{"on": "2026-07-01"}`. |
| `salvage_prices` | These say what damaged wood fetches, by species and new grade. |
| `register` | These are the owner's stands, in the order they should be offered. Each is `available`, `protected` or `sold`, and lists the `stock` that stands there now, plus any accepted wood that has been cut. |
| `surveys` | Each has `damage` lines for one stand on one day. `infested_since` is the team's estimate of when the attack began. A *clean* survey has neither. |
| `harvests` | Each is a *load* of wood that was cut. A damaged one has the grade that it was `cut_as`. |
| `acceptances`, `declines` | These are the buyer's answers to earlier offers. |
| `extensions` | Each gives the buyer more time for a stand's salvage. |

A lot may also have a volume that is `replaced`. That is lost wood whose substitute was settled without
an acceptance, as by an earlier amendment of the contract. It isn't offered again, adds nothing to the
price and is never a surplus. If a lot has lost 120 m3 and `replaced` is 50, then 70 are offered.

### Accepted and declined substitutes
In the example, the buyer could take Ridge for North, and not want it for Brook:

```json
"acceptances": [
  {"date": "2026-09-01", "stand": "Ridge", "replaces": "North", "species": "spruce", "grade": "A",
   "cut_as": "A", "volume": 120, "price": 110, "cut_by": "2026-12-31"}
],
"declines": [{"replaces": "Brook", "species": "spruce", "grade": "B", "stand": "Ridge"}],
```

An acceptance is an offer as `--json` prints it, plus a `date`. It needn't follow an offer, so its
`volume` and `cut_by` may differ. The rest of its stock may still be offered, but a stand is never
offered for a lot that declined it.

From the morning of its date, accepted wood is treated like a contracted lot with its own price and
`cut_by`, but its risk never passes before that date. Surveys, harvests and the revision name it by its
own stand and real grade, which here is Ridge, spruce A. If it loses that grade at the seller's risk,
the lot it replaced is owed the volume again.

### More time for salvage
An extension has the `date` on which it was agreed, and the new `cut_by`. In the example, North's
salvage would otherwise be due on 10 July:

```json
"extensions": [{"stand": "North", "date": "2026-07-01", "cut_by": "2026-09-15"}],
```

The stand's salvage, contracted or accepted, is then due on that day if it would otherwise be due
earlier, and so is damage that is found later. Of several extensions, the latest `cut_by` counts, up to
that of the wood's stand or acceptance. Sound wood, offers and other stands keep their deadlines.

An extension that is agreed after the wood was due gives it the new day, but doesn't undo the delay.
The stand's losses stay the buyer's up to and including the day of its first survey on or after the day
of the agreement.

## Keeping records
Surveys and loads:
- **Enter all the damaged wood that is still standing** in a lot that morning, and not just what's new.
  Wood doesn't heal, so a later survey corrects an earlier one. The earlier then counts only up to what
  the later found, plus what was cut as damaged in between.
- **Name a lot by its contracted `grade`,** or accepted wood by its real one, however far it has decayed.
- **Survey a stand once its salvage is done.** A load alone corrects nothing, since it may be other
  trees. If 100 m3 is surveyed as C and cut as B, both count as lost, and the C goes overdue.
- **Date a survey the next day if it finds damage still standing after the day's cutting,** since surveys
  count as coming before that day's loads. A clean survey may share its day with the last load.
- **Repeat an `infested_since` only where the new damage comes from that attack,** since the new losses
  of that day date from it.
- **Enter beetles in unsold trees by `infested_since` alone,** if the buyer has that species in the
  stand. A damage line for a stock with accepted wood counts the accepted wood alone.

Offers, extensions and names:
- **Record each of the buyer's answers before the next revision,** and leave the contract as it was
  signed. Don't also add accepted wood to `replaced`, or it counts twice.
- **Keep an accepted stand `available`,** and keep the accepted wood in its `stock` even once it's cut.
  If the rest is then sold elsewhere or protected, cut its `stock` down to the accepted wood, with a
  volume of 0 for every other species and grade. Nothing more is then offered from it.
- **If a decline leaves a lot short,** you may record acceptances that share the stands another way.
- **Survey a stand on the day of a late extension,** so that the delay ends there.
- **Spell each name in one way.** Two stands whose names differ only in case or spacing are refused, and
  so are Kızıl and Kizil, so give one of them a longer name.

### Four traps
Each of these changes a revision without a warning. In the figures, spruce A was sold at 100 with the
risk passing at felling, B fetches 70 and C 30, and a survey on 10 June found 120 m3 of B, which are due
on 10 July.

1. **A scrap of salvage misses the deadline.** If the loads come to 119.5 m3, the last 0.5 m3 goes
   overdue. If 100 m3 of C is then found in August, the buyer bears all of it. A clean survey once the
   salvage is done clears the scrap, and leaves that loss with the seller.
2. **A clean survey erases a loss that no load bears out.** If the 120 are cut with no `cut_as`, they
   count as sound, and the salvage goes overdue. A clean survey then removes the loss, its reduction of
   3,600 and its offer, and the revision doesn't say that anything was corrected. A survey with only a
   `stand` and a `date` is clean. So give each damaged load its `cut_as`, and don't enter a visit until
   its figures are in.
3. **A load shows no infestation.** Until a survey dates the attack, a load counts as sound however it
   was graded, and doesn't keep its stand from being offered. So 120 m3 that were cut as C on 9 June
   cost 100 each. If the survey says that the stand was infested since 15 May, they cost 30. So give the
   first survey an `infested_since`.
4. **Worse damage is taken to be the old damage.** A record can't say which trees it means. If a survey
   on 1 July finds 120 of B and 40 of C, the C is taken to be the old B, and is due on 10 July with 80
   of the B. The other 40 of B count as new, and are due on 31 July. So give the buyer the new cutting
   list after each survey, and record an extension if the C needs longer.

## What is proved, and what is tested
All but the eighth of these are proved of every revision that `timber.revise` returns. Their numbers are
those of NOTES.md, and [src/rules.stet](src/rules.stet) has their claims in the same order. Parts of
rules 2 and 7 need facts that a revision doesn't show, so they're claimed of the lots' histories, in
[src/lateness.stet](src/lateness.stet) and [src/proofs/history.stet](src/proofs/history.stet). In rules 1
to 3, 6 and 9, a lot may also be all the wood accepted from one stock.

1. **Early cutting.** Wood that was cut before the surveys' first sign of beetles keeps its agreed
   grade and price. An old attack that has ended doesn't count. Later wood counts as damaged only if a
   harvest record of that day gives it that grade.
2. **Who bears a loss.** The buyer bears one that is found while wood in that stand is overdue. That goes
   on after the wood is cut or extended, up to and including the day of the stand's first survey from
   then on. The buyer is blamed for delay at no other time. Any other loss follows the risk clause and
   rule 7, for the date that the surveys give it.
3. **No double counting.** These hold of each lot's wood at any lower grade or worse:
   - No more of it is left to cut than the lot's latest survey found, or the larger of that day's.
     None is left in a lot that has no survey.
   - The losses that brought wood down that far add up to just that wood, cut or standing.
   - They cover at least what each survey found, once later ones have corrected it. An old attack that
     has ended doesn't count.
   - No correction takes a survey of the day of signing or later below the loads that bear it out,
     from its own day up to and including that of the lot's next survey.

   This is about volumes, and not trees. Until a later survey corrects it, a load that is graded
   better than it was surveyed counts as a second loss.
4. **Substitutes.** A stand that is protected, sold, in this contract or found infested is never
   offered under that name, and nor is a stand for a lot that declined it. An offer has the lot's
   species and agreed price, no worse a grade, and at least `salvage_days` to cut it. Refusing a second
   spelling of a name is only tested.
5. **No wood is lost or promised twice.**
   - Every contracted or accepted cubic metre is either cut or on the cutting list, and each day's cut
     volume is what the harvest records say. The list's only other lines are the offers, once each.
   - Accepted and offered wood together stay within each stock.
   - A lot is owed what left its grade at the seller's risk, less `replaced` and what was accepted for
     it. That is all offered or listed as a shortfall, and what was accepted beyond it is a surplus.
     The lot is owed more only if the seller bears a loss in a stock that was accepted for it.
   - A lot goes short only once all the comparable stock that it may be offered is accepted or offered.
6. **Prices.**
   - A lot's wood costs what was agreed, less exactly the listed losses that the seller bears.
   - No wood costs more than was agreed, or is reduced below its salvage price. If the seller bears all
     of a lot's losses, its damaged wood costs at most that price.
   - The totals follow from the lots, the acceptances and the offers, each rounded once. The reduction
     for accepted wood is proved only to within a cent for each acceptance.
7. **Accepted wood.** Unless a deadline was missed, the buyer bears no loss dated before its stock's
   first acceptance. Accepted wood costs more than it's now worth only if the buyer bears a loss in
   that stock, either for a delay or dated from that wood's acceptance on.
8. **Accepting every offer** keeps the price and leaves nothing on offer. This one is only tested.
9. **Deadlines and extensions.** Sound wood is due on the `cut_by` of its stand or acceptance, and
   salvage is never due after that. Within that limit, salvage is due `salvage_days` after one of its
   lot's losses was found, or after the signing if that is later. If its stand's extensions run
   longer, it's due on their latest `cut_by`. This doesn't cover offers, which may be due after the
   stand that they replace.

It's also proved that losses and cuts are listed by date, and that the salvage deadlines add up each
stand's salvage for each day, and are overdue only after that day. No sale is revised if its clause
passes the risk before the signing, if a species has a higher salvage price for a worse grade, if a
damage line of a species that the buyer has in its stand names neither a contracted lot nor an accepted
stock, or if an acceptance or an extension has one of the faults that NOTES.md lists.
[src/validity.stet](src/validity.stet) is the place to start reading those conditions.

These are only tested:
- **The day on which each loss is found, and which loss starts the clock for which wood.** So the exact
  salvage deadline isn't proved, and rule 2 takes both that deadline and that day as given.
- **Each loss's exact volume and value,** within the bounds of rules 3 and 6, and how much of a day's
  harvest gets each grade. So where both parties bear losses in a lot, the seller's share isn't proved.
- **Which acceptance is hit or cut first** when several share a stock, and that none is cut before its
  date. A line's agreed price and deadline are proved to be those of one of them.
- **How much is owed again** when accepted wood loses its grade.
- **That a clean survey on the day of the last load** gives the same figures as on the next (rule 10).
- **Which stands are offered,** which lot goes short, and an offer's exact deadline.
- **That one more extension makes nothing due sooner.**
- **That a valid sale is accepted,** and the other input checks, reading JSON, the printed report and
  the command. The proofs say nothing about a sale that is refused, or a call that panics. Overflow and
  indexes are checked at run time.

The tests compare whole revisions with a model that follows each log by itself. Their generated sales
have up to three stands, lots of two species and two grades, fractional volumes, surveys that correct
each other, overdue wood that gets cleared, a register whose stock the lots compete for, declines,
acceptances that share a stock which is then attacked, and extensions that come in time or too late.
The built program is run on 5,000 stands with 110,000 surveys, 10,000 acceptances and 50,000 declines,
and on as many stands with 100,000 extensions. Each takes about a second. The owner's own cases are in
[src/cases](src/cases), with a file for each subject.
