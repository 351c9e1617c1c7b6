# Notes

## Open questions about the spec
- **Which file format?** The spec gives none, and no simulator. So README.md defines a format, and
  the command has a simulated machine of its own that writes it.
- **Can messages overtake each other?** It's assumed that they can't between the same two cores, as
  with a hardware mailbox, though they may be lost. A trace that says otherwise is refused.
- **What if no order is possible,** because receives wait on each other in a circle? No change to
  the clocks can mend that, so the traces are refused, and nothing is written.
- **Should a receive with no send wait for its link's earlier sends?** It doesn't, so it may be shown
  before them. Waiting would compare clocks that nothing has aligned, and can move a core by hours.
- **How good does the best guess have to be?** Clocks are fitted one at a time. Where links carry
  only short bursts, that can miss steady rates that would explain every message, and smoothing then
  moves events, even by milliseconds. The uncertainty includes that. Fitting all the clocks at once
  would avoid it, but takes a linear program.
- **Should a trace that's cut short be mended,** as after a core's crash? It's refused, since events
  may be missing. `dump` lists all that comes before the damage, and then fails.
- **Should the format have a checksum?** It has none, so about half of all flipped bits are accepted.

## What must always hold
1. A message is never shown as received before it was sent, or at the same time.
2. Each core's events keep their order, and the timeline never runs backward.
3. No event is lost or duplicated. A trace that's cut short is refused.
4. A core is marked as unaligned exactly when it exchanged no messages with another core.
5. If the clocks run at steady rates within `--max-drift`, no event is further from its true time
   than its core's uncertainty says.
6. Memory has a limit that doesn't depend on a trace's length.
7. A damaged trace never crashes the command, and a failed run never spoils a file.

## Other rules
- A send with no receive, or a receive with no send, stays on the timeline and is counted in the
  summary. Neither counts as an exchange, and nor does a core's message to itself.
- Cores that no messages join form separate groups, each with its own reference. Times can't be
  compared between groups.
- A group's reference is the lowest core in its largest set of cores that can all reach each other.
- A time can be negative, if the event came before the reference's counter was 0.
- `--wander` is in nanoseconds of the clock that strays.
- `--max-drift` allows a fast clock a little more than it says: 1002 ppm for 1000, and 125,000 for
  100,000. `min_ppm` and `max_ppm` are rounded outward.
- Smoothing only moves events later, and may move the reference's too.
- If thousands of messages are under way on one link (as few as 16, on a board with very many links),
  some of their send times are forgotten. That can worsen the fit, but the bounds stay true.
- Buffers are filled as they're needed, so on a board with very many links, memory rises for tens
  of millions of events before it reaches its limit.
- `mend -o` won't replace a trace, and `simulate` won't write into a folder that has files.
- If `mend -o` is killed, it leaves a hidden file beside the output, until the next run to that name.
