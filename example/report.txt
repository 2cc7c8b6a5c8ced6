As of 2026-02-22

Instructions
1  2026-01-10  B/1     refund 80.00          early, before the goods came
2  2026-01-14  box X1  send back 1 x brick   not expected on R1
3  2026-01-16  B/2     replace with boots-9  graded new
4  2026-01-31  B/1     charge again 80.00    the goods never came
5  2026-02-21  A/1     refund 14.00          graded worn

Units
A/1  shirt-m            refunded    14.00 of 20.00
A/2  shirt-m            never came  R3 for a refund, timely
A/3  hat                kept        window ends 2026-02-04
B/1  radio              never came  R1 for a refund, timely
B/2  boots-8 > boots-9  in transit  R5 for a refund, timely

Notices
2026-02-09  R4  declined 1 x hat: the window has closed
