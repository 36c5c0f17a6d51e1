# Reviews

## 2027-01-08, at 3a82bbc
One small bug, in the check on names. I found no answer on losses, prices or deadlines that the rules
forbid, no panic, and nothing slow.

### What I tried
- 40,000 random sales through the built command, against a model written for this review. They mix
  corrections, loads, acceptances, declines and extensions within a few weeks, so ties are common. All
  34,964 revisions agreed, and so did the 5,036 refusals. Shuffling the records changed nothing,
  accepting every offer kept the price, and dropping an extension never helped the buyer.
- Odd JSON: extra decimals, huge numbers, repeated and misspelled fields, the years 0 and 9999, other
  encodings, a file cut short, doubled or linked, and the command's own output. Names that look alike.
- README.md's records and its library example, from another project.
- 200,000 loads and 100,000 extensions in one stand, 500 lots in one stand, and 20,000 lots against
  20,000 stocks of another species. Each took under three seconds.

The cases below are in 2026. The contract is signed on 1 February, with 30 salvage days and the risk
passing at felling. North has 300 m3 of spruce A at 100, due on 31 December, and salvage fetches 70
for B and 30 for C. Ridge is available, with 200 of A. A survey on 10 June finds 120 of B in North,
which are due on 10 July. The revision is as of 20 August.

### Bugs
1. **A sold or protected stand is offered if a second entry for it has a control character in its
   name.** It takes a damaged name, as from a bad export, so it should be rare.
   - Input: rename Ridge to `"North\u007f"`. Or rename it to `"Owl Wood\u007f"`, and also register
     `"Owl Wood"` as protected. `\u0000`, `\u0008`, `\u001a`, `\u001b` and `\u009d` get through too.
   - Right answer: a refusal, as for `"North\u200b"`. NOTES.md refuses names that differ only "in
     characters that don't show", which is what keeps rule 4.
   - The program exits with 0, and offers 120 m3 from that stand for 12,000. `--json` prints the U+007F
     raw, so the name looks like the real one. The text report shows a replacement character.

### For the owner to decide
Each of these follows README.md or NOTES.md, but moves money without a warning.

1. **Should a clean survey on the day of a damaged load be refused, or count as after it?** README.md
   says to survey a stand once its salvage is done. If that is on the same day, the survey counts as
   that morning's, and erases the earlier findings and their deadline.
   - The 120 are cut as C on 10 August, a month late. With a clean survey on 11 August, the buyer
     bears the decay and `reduction` is 3,600. With it on 10 August, no deadline was missed, the
     seller bears it all, and `reduction` is 8,400.
   - It can hurt the buyer too. Let the risk pass on 1 June, the attack date from 15 May, and the 120
     be cut as B on 20 June. With a clean survey on 21 June, `reduction` is 3,600 and 120 are offered.
     With it on 20 June, the loss is the buyer's and nothing is offered.
2. **Should an extension that is one day late leave weeks of decay with the buyer?** This is the open
   question in NOTES.md. Salvage is extended to 31 August, and a survey and the revision on 25 August
   find all 300 at C. If the extension was agreed on 10 July, `reduction` is 21,000. If on 11 July,
   it's 3,600: the buyer bears 17,400 "after a missed deadline", while every deadline shown is open.
   Another survey on 11 July brings it back to 21,000.
3. **Should a load without `cut_as` be questioned while salvage is standing?** The 120 are cut on 20
   June, and the record leaves out `cut_as`. They're charged as sound, and the salvage goes overdue. A
   clean survey on 21 June then erases the loss: `reduction` falls from 3,600 to 0, and the offer goes.
4. **Should a load that is graded better than its survey count as a second loss?** The survey finds
   100 of C instead, and they're cut as B on 20 June. Until another survey, the seller bears both:
   `reduction` is 10,000 where 3,000 would be right for those trees, and 200 m3 are offered for 100.
5. **Should a survey with no `damage` field count as clean?** `{"stand": "North", "date":
   "2026-08-01"}`, entered for a visit whose figures aren't in yet, erases the loss, its deadline and
   the offer. The revision doesn't say that a survey was corrected, here or in 1 and 3.

## 2027-01-08, a second review, at 78ccd75
One more small bug in names. I found nothing wrong in losses, prices or deadlines, no panic and nothing
slow. The code hasn't changed since the first review, so its bug and its questions are still open.

### What I tried
The first review compared the program with its rules. This one compares it with the trees.
- 3,000 seasons in which each tree's true grade was known, the records were honest, and the buyer cut
  whatever each new revision had due, with acceptances, declines and extensions along the way. In
  105,000 revisions, nothing was refused and the buyer was never blamed. At each season's end, the
  reduction, the wood left and the volume owed were the true ones.
- The same sales without extensions, and with other clauses and fewer surveys, against the program as
  it was before the ticket (3590dc6). The output was identical, and 1,128 had a missed deadline.
  Splitting every load and repeating every survey changed no price, offer or cutting list.
- Records as a forester might really enter them, which led to the questions below.
- Names in other scripts or with quotes and line breaks, nulls, malformed clauses and statuses, wrong
  arguments, and closed or full streams.
- 5,000 acceptances and 100,000 loads in one stock, 300 grades, and a text report on 20,000 stands.
  The slowest took six seconds.

The cases below start from the first review's sale.

### Bugs
1. **A protected or sold stand is offered if its Turkish name is entered again in capitals.**
   - Input: rename Ridge to `"KIZIL"`, and also register `"Kızıl"` as protected. Or rename North to
     `"Işık"`, and Ridge to `"IŞIK"`.
   - Right answer: a refusal, as for `"Ödön"` and `"ÖDÖN"`. NOTES.md refuses two names that "differ
     only in case", which is what keeps rule 4.
   - The program exits with 0, and offers 120 m3 from that stand for 12,000. In the second case, it
     offers the infested stand as its own substitute.

### For the owner to decide
Each of these follows README.md or NOTES.md, but can hurt a party without a warning.

1. **Should a scrap of salvage count as a missed deadline?** Loads will rarely add up to a survey's
   estimate. The buyer clears the salvage on 20 June, and it measures 119.5 instead of 120. A survey
   on 20 August finds a new 100 of C. The missing half is overdue, so the buyer bears all 7,000 and
   `reduction` is 3,600. With a load of 120, it's 10,600. A load of 119.999 is late too. A clean
   survey on 21 June, as README.md advises, avoids it.
2. **Should a damage line be dropped when it names registered stock that wasn't bought?** A line with
   the wrong `grade` is usually refused, but not if the register has that grade in the stand.
   - North is also registered as sold, with what stands there now: 180 of A and 120 of B. On 25 June
     the salvage is found to be C, and is entered as `"grade": "B", "now": "C"`. No loss is listed,
     and `reduction` is 3,600. Entered with `"grade": "A"`, it's 8,400.
   - The same happens where A was accepted for a lot of B, the stand also has a stock of B, and the
     line has the `grade` that the offer showed.
3. **Should a load that was graded as damaged be questioned if no survey has found beetles yet?** 120
   are cut as C on 9 June, and the survey on 10 June finds 20 of B, with no `infested_since`. The load
   is listed as "cut as A" at 100, and `reduction` is 600. With `infested_since` 15 May, it's 9,000.
   With no survey at all, such loads never count, and an accepted stand that they came from is still
   offered.
4. **How should the forester record that the rest of an accepted stand was sold or protected?** 60 of
   Ridge are accepted on 1 July, and the other 140 are then sold to someone else. With Ridge marked
   `sold` or `protected`, the whole sale is refused. With it kept `available`, as README.md says, 60
   more are offered from it, against SPEC.md's "never". Cutting its `stock` down to the accepted 60
   works, but README.md doesn't say to.
5. **Should fresh trees that go straight to C get the old deadline?** A survey on 1 July finds the same
   120 of B, and 40 other trees at C. A record can't say that they're other trees, so the C is due on
   10 July, and not on 31 July. The buyer cuts the 120 of B on 5 July, as the first list said, and a
   survey on 20 July finds 140 of C. The buyer bears 7,000 for a missed deadline, and `reduction` is
   6,400. Without the survey of 1 July, it's 13,400.
