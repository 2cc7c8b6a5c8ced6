# Notes

## Open questions about the spec
- **When does a window start?** The log has no deliveries, so it starts on the order's date, and a
  replacement's starts on the day that it's ordered.
- **Who grants an early refund?** The log has no payments, so staff mark it on the request.
- **Is a return timely, or a parcel?** The return. One handover in the window covers all of its
  boxes, even a second one that's sent after the window has closed.
- **Who pays for a parcel that the carrier lost?** The customer is charged again, as for any early
  refund whose goods never came. If they do come, the refund is due again.
- **What if an exchange is for something dearer or cheaper?** Every exchange is even. The unit keeps
  the price that was paid for it, and its window's length.

## Rules that must always hold
1. Every unit that was bought is in exactly one state, and none is ever lost from the books.
2. A unit ends with at most one refund or one live replacement, never both, and nobody gets back
   more than they paid.
3. A return that's handed to the carrier within its window stays timely, however late it arrives.
4. Goods that match no authorization never earn a refund or a replacement.
5. An early refund whose goods never came is charged again, once, and nobody is charged for more
   than they were refunded.
6. An instruction that staff may have carried out is never changed or withdrawn as the log grows.
