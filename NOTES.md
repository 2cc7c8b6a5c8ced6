# Notes

## Open questions about the spec
- Should a rule that's mended apply to lines that are already in a store's log? For now it does, since a
  log doesn't say which rules it was written under. So a new version can change or renumber instructions
  that staff have carried out, as when a request now takes a dearer unit. Rule 6 holds within a version.

## Rules that must always hold
1. Every unit that was bought is in exactly one state, and none is ever lost from the books.
2. A unit ends with at most one refund or one live replacement, never both, and nobody gets back
   more than they paid.
3. A return that's handed to the carrier within its window stays timely, however late it arrives.
   Nothing else makes a return timely. A box that's matched to it brings its label's scans.
4. Goods that match no authorization never earn a refund or a replacement.
5. An early refund whose goods never came is charged again, once, and nobody is charged for more
   than they were refunded.
6. An instruction that staff may have carried out is never changed or withdrawn as the log grows.
7. An order's windows, grace and outcomes are those of the terms in force when it was logged. New
   terms never change an instruction, a window or an outcome for an order that was logged before them.
   A hold isn't one of an order's terms: a box takes it from the terms in force when the box is logged.
   Orders that staff match to one box share its goods and its grades, and each is settled by its own terms.
8. No goods are sent back as late while a timely unit of their SKU on their return has yet to come.
9. However a box is matched, each item in it settles at most one unit, and no instruction already
   given is changed.
10. Every item that comes in a box is, at any time, exactly one of these: matched to one unit, held,
    or sent back as unmatched.
11. Held goods earn nothing until staff match them, and goods that were sent back can't be matched.
12. A policy and a log with no `hold_days` hold nothing, and their report has no trace of holding.
13. A change touches only the units that it names, and never one that's been settled.
14. A change never makes a unit timely or late, and never moves its window or its grace.
15. A log with no change has no trace of changes in its report.
16. Matched goods never go back as late if their box's label already had a scan in their unit's window.
17. Without `unit`, a request never passes over a dearer, like unit that's returnable until the same day.

## Other rules that a user would notice
- A window starts on the order's date, and a replacement's on the day that it's ordered.
- Staff grant an early refund, by marking it on the request.
- Every exchange is even. The unit keeps the price that was paid for it.
- A request is authorized as far as it can be, and the rest is declined in a notice. A unit can't be
  on two returns, and a return can't be canceled, or gain or lose units. A change only alters what's
  asked for them.
- An accepted grade gives a unit what was asked for last, at an inspection or a match. Asking for the
  same thing again does nothing, and a change that finds no unit gives only a notice.
- Each item of a request chooses its units in turn, and those with `unit` go first. The units that one
  item takes are authorized by latest window and then lowest number, whatever their prices.
- A unit that was sent back for its grade can be returned again, under a new request in its window.
- A box's arrival counts as a handover on that day, so a drop-off needs no scan.
- A return is timely as a whole. One handover in the window covers all of its boxes, even if the
  first was empty and the next is sent after the window has closed.
- A scan from before the request counts, if it's in the window.
- A scan doesn't count for a unit whose window hadn't opened. If its return is known and still has
  such a unit, the scan gives one notice. A scan that's logged before its request doesn't give this
  one. If its date was wrong, log the scan again.
- A scan for an unknown return gives a notice, and counts if that return is requested later. A box
  for one is unmatched, so log a drop-off's request before its box.
- Lateness is judged at inspection, by the scans that have been logged by then. Goods that were
  taken for a late unit settle a timely one that has yet to come, chosen as for a short box. The late
  unit is then missing. If its grace has run out, it never came, and any early refund is charged again
  that day. A unit that never came, or was reopened, counts as yet to come.
- A later scan doesn't move goods between two timely units.
- When a box is logged, its goods are matched only to the return on its label. The rest are held, or
  with no `hold_days` are sent back at once. In that case, log a box that holds two returns as two boxes.
- Holding stops no unit's grace. Holds that end on one day go back in the order held, after that day's
  charges for goods that never came, and before its log lines. A hold that outlasts the calendar never ends.
- Only a `match` line matches held goods, and a later request doesn't. The day that the box came, and
  its label's scans up to then, count like scans that are reported late, but with no notice about a
  window that hadn't opened. If that reopens a unit, the same match can give it goods. It gives the
  notice that asks for a new box only for each unit that it reopens and leaves without goods.
- Nothing else carries over from a box's label: not another box's arrival, and not a scan that the
  label's return itself only gained by a match.
- A match chooses units as for a short box, but never one whose window opened after the box came. The
  return's other awaited units are then missing. What's left stays held, to the same last day.
- A short box is taken to hold the timely units first, and then those whose windows closed last. Ties
  go to a unit that was refunded early (a free one doesn't count), then to the dearest, and then to
  the first authorized. Grades go to the units in a box in that same order, by the scans that have
  been logged by then, whatever their return. An inspection is refused if any unit that it reaches
  has terms that lack its grade.
- Grades go to a box's received units first, and then to its unmatched goods that have no grade. Held
  goods keep theirs. Goods that were sent back with no grade can still be given one, which earns nothing.
- For each SKU, in the box's order, a match takes graded goods first, in the order graded, and settles
  them that day. If a unit's terms lack its item's grade, that grade is dropped, and the unit waits for
  a new one. The next item's grade still goes to the next unit.
- `early_refund` doesn't apply to an item that the request exchanges, even if it's changed to a refund.
- A unit that was refunded early can be changed to an exchange. The change is never declined for that,
  and moves no money. The refund stands, and is charged again in full when an accepted grade orders the
  replacement. Until then the unit still counts as refunded early in a short box.
- If an early refund's goods are sent back, or earn only a share, the difference is charged again.
  Goods that are waiting to be inspected are never charged for.
- A lost parcel's early refund is charged again. If the goods do come, the refund is due again.
- An exchange whose grade earns a share is refunded that share, and isn't replaced.
- A share is rounded to the cent, with half a cent going to the customer. No instruction is given
  for an amount of zero.
- A repeated order, return or box id is a mistake in the log. So is an unknown field or grade, a scan
  that's logged before it was made, or an inspection of goods that aren't waiting for one. So is
  a match or a release for a box with nothing held, and a match for an unknown return or that would
  take nothing. So is a change for an unknown return, but not for one whose request was all declined.
- Ids, SKUs, categories and grades are compared exactly as they're spelled. A category can be empty.
