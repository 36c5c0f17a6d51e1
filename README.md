# Timber sale after beetles

A library that revises a standing timber contract after bark beetle surveys downgrade the trees. It
assigns each loss of grade to the seller or the buyer, reprices the salvage wood and offers
substitute stands. It returns an amended cutting list, salvage deadlines and the change in price.

## The command

    stet build
    tmp/main examples/sale.json
    tmp/main --json < examples/sale.json

The first run prints [examples/revision.txt](examples/revision.txt). The exit code is 1 for a sale
that is malformed or contradicts itself, 2 for a wrong option or an unreadable file, and 3 if the
output was lost.

## The library
`timber.revise` takes a `Sale` and returns a `Revision`, or fails with a `Problem` that says which
record is at fault. It reads no file and no clock. From a module in src/:

```stet
import ./sale { Sale }
import ./timber

pub fn summary(source: Str) -> Text {
  revision = timber.revise(Sale.from_json(source))
  "{revision.losses.size} losses change the price by {revision.price.change}"
}
```

## A sale
[examples/sale.json](examples/sale.json) is a whole one, and [src/sale.stet](src/sale.stet) has the
types. Volumes are cubic metres, with three decimals and up to a million on a line. Prices are for a
cubic metre, with two decimals and up to ten million.

| Field | Holds |
|-|-|
| `as_of` | The day of the revision. |
| `grades` | Your own grade names, from the best to the worst. |
| `contract` | The day it was `signed`, the `salvage_days` allowed for clearing damaged wood, and its `stands`, each with a `cut_by` date and `lots` by species and grade. `risk_passes` is `"at_signing"`, `"at_felling"` or `{"on": "2026-07-01"}`. |
| `salvage_prices` | What downgraded wood fetches, by species and new grade. |
| `register` | The owner's stands, in the order they should be offered. Each is `available`, `protected` or `sold`, and lists the `stock` that stands there now. |
| `surveys` | **All** the damaged wood that is **still standing** in a lot that morning, not just what's new. `infested_since` is the team's estimate of when the attack began. |
| `harvests` | Wood that was cut. Give damaged wood its `cut_as` grade, or it counts as sound. |

The revised price assumes that the buyer accepts every substitute. Before the next revision, add the
accepted ones to the contract as lots, and give the volume as `replaced` on the lot that lost it, so
that it isn't offered again. [NOTES.md](NOTES.md) has the finer rules, and the open questions.

## What is proved, and what is tested
Proved, for every input:
- A revision never offers a stand that is protected, sold, in this contract or found infested.
- A loss that is found after the deadline is the buyer's, and any other goes by the risk clause. A
  buyer's loss leaves the price alone, and a seller's lowers it by just the value lost. Working out
  the deadline and the date of the loss, and applying the verdict to the right wood, is only tested.
- Recording a finding in a lot downgrades exactly the volume beyond what was already known at that
  grade or worse, and never touches wood that is cut. Turning surveys into findings is only tested.
- A lot's standing and cut wood always add up to its contracted volume. Wood that has its contracted
  grade has its agreed price, and no lot costs more than was agreed.
- A harvest in a stand that isn't infested yet counts at the contracted grade. Finding out when the
  infestation began is only tested.
- Sharing out substitutes matches the species, gives no worse grade, and exceeds neither a stock nor
  a need. What each lot is owed, and that it gets all there is to be had, is only tested.

Only tested: input checks, salvage deadlines, the lists and totals in a revision, and the command.
Losses, lists and prices are compared with a model that follows each cubic metre, on generated
histories of one stand. The built program is run on 5,000 stands with 100,000 surveys, which takes
about a second. Arithmetic overflow is checked at run time.
