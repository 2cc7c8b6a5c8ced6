# Reviews

## 2027-01-07, of 1740e0c: no bug found

### What I tried
- 2,000 random logs through the built program, a line at a time, with all nine kinds of line. None
  crashed or changed an earlier instruction, and money and goods always added up. About 10,000 rows of
  Held agreed with what a match to each return really did.
- Odd input: repeated JSON keys, a byte order mark, CRLF, cut and joined lines, bad UTF-8, control
  characters in SKUs, odd prices, dates and unit numbers, the largest price, window and grace, the
  calendar's last day, and an order of 700,000 items on one line. Each was handled or clearly refused.
- A log twice over, through a link, and a report piped back in. A full disk, and several time zones.
- The library from another project, with README.md's sample, a change, and a refused change.

### For the owner to decide
These follow README.md or NOTES.md, but could hurt someone. Dates are in 2026, and the policy is the
example's, with `"hold_days":14` unless it says otherwise. Each starts with order A on Jan 1, for
one hat at 20.00.

1. **A backdated line can charge a customer twice, with no warning.** Jan 5: R1, with `early_refund`.
   As of Feb 12, instruction 2 is `charge again 20.00`, and staff carry it out. They then add a box for
   R1 and its grade, dated Feb 10, when it came. Both lines are accepted. `--done 2` now shows
   `charge again 20.00` once more, as instruction 3, and hides the new instruction 2, `send back hat`.
   README.md warns against this, but it's an easy slip. Should the program catch it?
2. **A line that's pasted twice can refund goods that nobody graded.** With two hats on R1 and in its
   box, an inspection line for one hat, `new`, is logged twice. Both are refunded in full. If the second
   hat is really broken, that grade is then refused. Should an inspection have an id, as a box does?
3. **A customer who asks twice loses their return.** Jan 5: R1. Jan 10: R2 for the same hat, which is
   declined in a notice. Jan 12: the hat comes with R2's label. With no `hold_days` it's sent back, and
   A/1 ends as `never came`. R1 can't be canceled.
4. **A box that's logged just before its own request isn't matched to it.** Jan 5: box X1 with R1's
   label, and then R1, with `early_refund`. Unless staff log a match, the hat is sent back on Jan 20,
   and the customer is charged again on Feb 11, because `the goods never came`.
5. **A change to an exchange ships the replacement before an early refund is taken back.** Jan 5: R1,
   with `early_refund`. Jan 6: a change to a radio. Jan 9: the hat comes, graded new. Instruction 2 is
   `replace with radio`, and 3 is `charge again 20.00`, whose only reason is `graded new`. Staff can't
   explain the charge from that row, and if it fails the radio may have gone. See NOTES.md's open question.
6. **A notice can ask for a box that isn't needed.** Jan 5: R1. Jan 30: box X0 holds a hat, with no
   label. Feb 2: box X1 for R1 holds a hat, and both are graded new, so X1's goes back as late. Feb 3:
   X0 is matched to R1. A/1 is refunded at once, yet that day's notice says `hat was sent back as late,
   but was timely: take it in as a new box`.
7. **A misspelled category silently gets the general window.** With the category `Electronics`, the
   window ends on Jan 31, where `electronics` would give 14 days.

### Slow, but only at sizes that I doubt a store has
README.md's timings mention neither of these.
- One request that lists each of an order's 100,000 SKUs took 70 seconds. With 20,000 it took 3.
- A late return of 100,000 hats, graded one at a time, took 0.2 seconds. With a scan of another
  return after each grade, it took 130. With 10,000 hats, that took 1.3.

### What's called proved
In scratch copies, each of these slips left all 269 claims proved, though the tests caught it.
README.md now calls these jobs only tested.
- `Unit.apply` puts a unit on a return for a refund when its request asked for an exchange.
- `Ledger.apply` accepts every grade, whatever the terms say.
- `Ledger.apply` writes `send back brick` in place of every `replace with …`.

## 2027-01-07, of 3d95696: no bug found

This looks where the review above didn't. It doesn't check again what's called proved.

### What I tried
- 1,500 random policies and logs through the built program, each against variants whose answers should
  agree with it. All did. The variants had:
  - another customer's lines mixed in, or ids and a SKU renamed in other scripts and another sort order
  - quantities split into ones, or each scan and change logged twice
  - dates moved across a new year, a leap day, 1970 and February 2100
  - a change in place of asking for the same at first, or `--done` at a random number
  - no changes, on the build from before the ticket (7370849), which gave the same report byte for byte
- Closed input and output, a folder for a log, swapped, empty and extra arguments, a pipe that stalls in
  a line, UTF-16, bare CRs and a tail of zero bytes. Each was handled or clearly refused.
- The library: generated events and policies written as JSON and read back, generated events recorded,
  an empty tracker, and a copy advanced without its original.
- Three years of a store, with 500,000 orders in 1.3 million lines. It took 2 seconds, or 9 with one SKU
  and year-long holds. 10,000 boxes matched to one return took 11, and 20,000 exchanges of one unit 0.1.

### For the owner to decide
These are new, and none breaks README.md or NOTES.md. The year, the policy and order A are as above.

1. **Of two returns in one box, one can be sent back as late though the carrier had it in time.**
   Order B is like A. Jan 5: R1 for A, and R2 for B. Both hats go in one box with R1's label, scanned on
   Jan 30. Feb 3: it comes, and both are graded new. A/1 is refunded, and Held says `could be R2`.
   Feb 4: the box is matched to R2, and B/1 gets `send back hat`, `handed over late`. Logging a scan of R2
   for Jan 30 before the match gets it refunded, but nothing tells staff to. SPEC.md says that a return
   handed over in its window stays timely. Should a box's scan count for the return that it's matched to?
2. **A `--today` in the future gives charges that aren't due, under numbers that are then reused.**
   Jan 5: R1, with `early_refund`. Staff mistype `--today 2026-12-01`, and instruction 2 is `charge again
   20.00`, which they carry out. Jan 14: the hat comes, graded worn. Instruction 2 is now `charge again
   6.00`, and `--done 2` shows nothing. The customer is owed 14.00, and their row says that they have it.
   No line was backdated, and README.md doesn't warn of this.
3. **Someone who got a second hat free can return one and get nothing.** Order A lists a hat at 0.00,
   and then one at 20.00. A request for one hat takes A/1, the lowest number. Graded new, it's `refunded`,
   `0.00 of 0.00`, with no instruction or notice. With the two listed the other way round, the paid hat
   would be A/1. A short box takes the dearest. Should a request?
4. **A box that's logged under the wrong return can't be put right.** Order B is like A. Jan 5: R1 for A,
   with `early_refund`, and R2 for B. Jan 9: A's box is logged with R2 by mistake. A match to R1, even
   as the next line, is refused: `nothing is held from box X1`. Once it's graded new, B is refunded for
   nothing, and A is charged again on Feb 11. The only cure is an edit, which README.md forbids.
5. **Terms that leave out a grade are accepted, and bind their orders for good.** A policy line before
   order A has only `new`, and the next day's line puts the rest back. A's hat is refunded early and comes
   broken. That grade is refused, so the hat stays `received` and the refund stands, unless staff call it
   new. Even `"outcomes":{}` is accepted, and then no grade can ever settle the order's units.
6. **A stray space in a SKU costs a customer their refund, and the report hides the space.** Jan 5: R1,
   with `early_refund`. Jan 9: its box is logged with `"hat "`. The report says `hold 1 x hat`, `not
   expected on R1`, beside a `hat` that's `missing` on R1. It goes back on Jan 24, and the customer is
   charged on Feb 11. An invisible U+200E looks the same in the report.
7. **A log that has lost its last lines looks whole.** Jan 5: R1, with `early_refund`. Jan 14: the hat
   comes, graded new. In a copy that ends after the request, Feb 12's report says `charge again 20.00`.
   The report doesn't say how many lines it read, or the date of the last.
8. **An empty box keeps a return open for ever.** Jan 5: R1. Jan 9: its box comes with nothing in it.
   Dec 20: a second box holds the hat, graded new, and it's refunded in full.
9. **The library doesn't check `done`, as the command does.** `format_report(tracker, 99)` on the
   example's log says `Instructions: none`, so a caller with a wrong count misses instructions.
