# Notes

## Open questions about the spec
- **May a sample arrive late, or twice?** The spec doesn't say. Any time is accepted, in any order.
  A series has one value at each time, and the one that was written last wins. So a write can be
  retried, and a host with a wrong clock can't lock the others out.
- **Whose hours are "every few hours"?** The samples'. The log is sealed once its samples span two
  hours, and the machine's clock is never read.
- **Is old data ever dropped?** The spec has no retention, so nothing is.

## Rules that must always hold
1. Every sample that was accepted comes back exactly, however large the jump from the one before.
2. The same labels, in any order, name the same series, in the log and in every block.
3. A query gives every sample that matches, once, and no other. It opens only chunks whose labels
   and time span could match.
4. A write that succeeded is never lost, even to a power cut. One that didn't is stored whole or
   not at all.
5. Sealing and merging never change the answer to a query, even one that's running at the time.
6. A damaged file is reported, and never read as samples.
