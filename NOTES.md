# Notes

## Open questions about the spec
- **Which file format?** The spec gives none, and no simulator. So README.md defines a format, and
  the command has a simulated machine of its own that writes it.
- **Can messages overtake each other?** It's assumed that they can't between the same two cores, as
  with a hardware mailbox, though they may be lost. A trace that says otherwise is refused.
- **What if no order is possible,** because receives wait on each other in a circle? No change to
  the clocks can mend that, so the traces are refused, and nothing is written.

## What must always hold
1. A message is never shown as received before it was sent, or at the same time.
2. Each core's events keep their order, and the timeline never runs backward.
3. No event is lost or duplicated. A trace that's cut short is refused.
4. A core is marked as unaligned exactly when it exchanged no messages with another core.
5. If the clocks run at steady rates within `--max-drift`, no event is further from its true time
   than its core's uncertainty says.
6. A longer trace doesn't need more memory.
7. A damaged trace never crashes the command, and a failed run never spoils a file.

## Other rules
- A send with no receive, or a receive with no send, stays on the timeline and is counted in the
  summary. Neither counts as an exchange, and nor does a core's message to itself.
- A receive with no send waits for nothing, so it may be shown before its link's earlier sends.
- Cores that no messages join form separate groups, each with its own reference. Times can't be
  compared between groups.
- A group's reference is the lowest core in its largest set of cores that can all reach each other.
- A time can be negative, if the event came before the reference's counter was 0.
- Smoothing only moves events later, and may move the reference's too.
- If thousands of messages are under way on one link (as few as 16, on a board with very many links),
  some of their send times are forgotten. That can worsen the fit, but the bounds stay true.
- Buffers are filled as they're needed, so on a board with very many links, memory rises for tens
  of millions of events before it reaches its limit.
- `mend -o` won't replace a trace, and `simulate` won't write into a folder that has files.
