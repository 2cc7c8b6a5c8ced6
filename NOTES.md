# Notes

## Rules that must always hold
1. Every unit that was bought is in exactly one state, and none is ever lost.
2. A unit ends with at most one refund or one live replacement, never both, and nobody gets back
   more than they paid.
3. An early refund whose goods never came is charged again, once, and nobody is charged for more
   than they were refunded.
4. A return that's handed to the carrier within its window stays timely, however late it arrives, and
   nothing else makes one timely. A box that's matched to a return brings its label's scans, so its
   goods never go back as late if the label already had a scan in their unit's window.
5. No goods are sent back as late while a timely unit of their SKU on their return has yet to come.
6. Every item that comes in a box is, at any time, exactly one of these: given to one authorized unit,
   held, or sent back as unmatched. Only the first can earn a refund or a replacement, and it settles
   at most one unit. Held goods can still be matched by staff, and goods that were sent back can't.
7. An instruction that staff may have carried out is never changed or withdrawn as the log grows,
   whether by a match, a new policy or any other line. This holds within one version of the program.
8. An order's windows, grace and outcomes are those of the policy in force when it was logged, even if
   it shares a box's goods and grades with other orders. A hold belongs to a box and not to an order,
   so it comes from the policy in force when the box is logged.
9. A `change` line touches only the units that it names, and never one that's been settled. It never
   makes a unit timely or late, and never moves its window or its grace.
10. Without `unit`, a request never passes over a dearer, like unit that's returnable until the same day.

## Other rules that a user would notice
These are the ones that SPEC.md and README.md don't give.

### Requests and changes
- A request is authorized as far as it can be, and the rest is declined in a notice. A return can't be
  canceled, or gain or lose units.
- Each item of a request chooses its units in turn, and those with `unit` go first. The units that one
  item takes are authorized by latest window and then lowest number, whatever their prices.
- A unit that was sent back for its grade can be returned again, under a new request in its window.
- `early_refund` doesn't apply to an item that the request exchanges, even if it's changed to a refund.
- A return counts as requested even if all of it was declined, so a change for it is no mistake.

### Handovers
- A return is timely as a whole. One handover in the window covers all of its boxes, even if the
  first was empty and the next is sent after the window has closed.
- A scan doesn't count for a unit whose window hadn't opened. If its return is known and still has
  such a unit, the scan gives one notice. A scan that's logged before its request doesn't give this
  one. If its date was wrong, log the scan again.
- The first scan for an unknown return gives a notice. A box for one is unmatched, so log a drop-off's
  request before its box.
- Lateness is judged at inspection, by the scans that have been logged by then. Goods that were
  taken for a late unit settle a timely one that has yet to come, chosen as for a short box. The late
  unit is then missing. If its grace has run out, it never came, and any early refund is charged again
  that day. A unit that never came, or was reopened, counts as yet to come.
- A later scan doesn't move goods between two timely units.

### Boxes and grades
- With no `hold_days`, log a box that holds two returns as two boxes, since its goods only go to the
  return on its label.
- A short box is taken to hold the timely units first, and then those whose windows closed last. Ties
  go to a unit whose early refund still stands, then to the dearest, and then to the first authorized.
  A free unit doesn't count as refunded early, and one that's been changed to an exchange still does.
- Grades go to a box's received units first, in that same order, by the scans that have been logged by
  then, whatever their return. An inspection is refused if any unit that it reaches has a policy that
  lacks its grade, or if it grades more goods than are waiting for one.
- The remaining grades go to the box's unmatched goods that have none. Held goods keep theirs. Goods
  that were sent back with no grade can still be given one, which earns nothing.

### Holds and matches
- Holds that end on one day go back in the order held, after that day's charges for goods that never
  came, and before its log lines. A hold that outlasts the calendar never ends.
- A match's handovers count like scans that are reported late, but with no notice about a window that
  hadn't opened. If they reopen a unit, the same match can give it goods. It gives the notice that asks
  for a new box only for each unit that it reopens and leaves without goods.
- Only the label's own scans carry over to a match: not another box's arrival, and not a scan that the
  label's return itself only gained by a match.
- A match chooses units as for a short box. The return's other awaited units are then missing.
- For each SKU, in the box's order, a match takes graded goods first, in the order graded, and settles
  them that day. If a unit's policy lacks its item's grade, that grade is dropped, and the unit waits
  for a new one. The next item's grade still goes to the next unit.

### Money
- Every exchange is even. The unit keeps the price that was paid for it.
- If an early refund's goods are sent back, or earn only a share, the difference is charged again.
  Goods that are waiting to be inspected are never charged for.
- A lost parcel's early refund is charged again. If the goods do come, the refund is due again.
- An exchange whose grade earns a share is refunded that share, and isn't replaced.
- A share is rounded to the cent, with half a cent going to the customer. No instruction is given
  for an amount of zero.

### Reading the files
- An unknown field is a mistake, in the log or the policy. A category can be empty.
