# Reviews

## 2027-01-07, of 1740e0c: no bug found

### What I tried
- 2,000 random logs through the built program, a line at a time, with all nine kinds of line. None
  crashed or changed an earlier instruction, and money and goods always added up. About 10,000 rows of
  Held agreed with what a match to each return really did.
- Odd input: repeated JSON keys, a byte order mark, CRLF, cut and joined lines, bad UTF-8, control
  characters in SKUs, odd prices, dates and unit numbers, the largest price, window and grace, the
  calendar's last day, and an order of 700,000 items on one line. Each was handled or clearly refused.
- A log twice over, through a link, and a report piped back in. A full disk, and several time zones.
- The library from another project, with README.md's sample, a change, and a refused change.

### For the owner to decide
These follow README.md or NOTES.md, but could hurt someone. Dates are in 2026, and the policy is the
example's, with `"hold_days":14` unless it says otherwise. Each starts with order A on Jan 1, for
one hat at 20.00.

1. **A backdated line can charge a customer twice, with no warning.** Jan 5: R1, with `early_refund`.
   As of Feb 12, instruction 2 is `charge again 20.00`, and staff carry it out. They then add a box for
   R1 and its grade, dated Feb 10, when it came. Both lines are accepted. `--done 2` now shows
   `charge again 20.00` once more, as instruction 3, and hides the new instruction 2, `send back hat`.
   README.md warns against this, but it's an easy slip. Should the program catch it?
2. **A line that's pasted twice can refund goods that nobody graded.** With two hats on R1 and in its
   box, an inspection line for one hat, `new`, is logged twice. Both are refunded in full. If the second
   hat is really broken, that grade is then refused. Should an inspection have an id, as a box does?
3. **A customer who asks twice loses their return.** Jan 5: R1. Jan 10: R2 for the same hat, which is
   declined in a notice. Jan 12: the hat comes with R2's label. With no `hold_days` it's sent back, and
   A/1 ends as `never came`. R1 can't be canceled.
4. **A box that's logged just before its own request isn't matched to it.** Jan 5: box X1 with R1's
   label, and then R1, with `early_refund`. Unless staff log a match, the hat is sent back on Jan 20,
   and the customer is charged again on Feb 11, because `the goods never came`.
5. **A change to an exchange ships the replacement before an early refund is taken back.** Jan 5: R1,
   with `early_refund`. Jan 6: a change to a radio. Jan 9: the hat comes, graded new. Instruction 2 is
   `replace with radio`, and 3 is `charge again 20.00`, whose only reason is `graded new`. Staff can't
   explain the charge from that row, and if it fails the radio may have gone. See NOTES.md's open question.
6. **A notice can ask for a box that isn't needed.** Jan 5: R1. Jan 30: box X0 holds a hat, with no
   label. Feb 2: box X1 for R1 holds a hat, and both are graded new, so X1's goes back as late. Feb 3:
   X0 is matched to R1. A/1 is refunded at once, yet that day's notice says `hat was sent back as late,
   but was timely: take it in as a new box`.
7. **A misspelled category silently gets the general window.** With the category `Electronics`, the
   window ends on Jan 31, where `electronics` would give 14 days.

### Slow, but only at sizes that I doubt a store has
README.md's timings mention neither of these.
- One request that lists each of an order's 100,000 SKUs took 70 seconds. With 20,000 it took 3.
- A late return of 100,000 hats, graded one at a time, took 0.2 seconds. With a scan of another
  return after each grade, it took 130. With 10,000 hats, that took 1.3.

### What's called proved
In scratch copies, each of these slips left all 269 claims proved, though the tests caught it.
README.md now calls these jobs only tested.
- `Unit.apply` puts a unit on a return for a refund when its request asked for an exchange.
- `Ledger.apply` accepts every grade, whatever the terms say.
- `Ledger.apply` writes `send back brick` in place of every `replace with …`.
