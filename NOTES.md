# Notes

## Open questions about the spec
None.

## What must always hold
1. A message is never shown as received before it was sent, or at the same time.
2. Each core's events keep their order, and the timeline never runs backward. That includes where
   two pieces of a correction join.
3. No event is lost or duplicated. A trace that's cut short is refused.
4. A core is marked as unaligned exactly when it exchanged no messages with another core.
5. If the clocks behave as `--max-drift`, `--wander` and `--steady-for` say, no core is strained, and
   no event is further from its true time than its core's uncertainty says. Before smoothing, it's no
   further than its piece's says.
6. Memory has a ceiling that doesn't depend on the capture's length. With the default window, no
   board takes over 1 GB.
7. No board and no damaged trace crashes the command, and a failed run never spoils a file.
8. A core's pieces run from its first event to its last without a gap or a jump, and give each
   event's time before smoothing to within 2 ns.
9. Every `time_ns` is a multiple of `--step`.
10. An event's `time_ns` less its `shift_ns` is the same whatever the step.
11. `--steady-for` never takes a one-way core's correction further from its straight line than the
    limit in README.md.
12. A successful run with `--step` moves no event further than rounding, its core's order and its
    messages need.

## Other rules
The owner has settled these nine, and that rule 6 is a ceiling which memory may rise to:
- The file format is the one in README.md, and the command has its own simulated machine.
- Messages between the same two cores may be lost, but can't overtake each other. A trace that says
  otherwise is refused.
- If receives wait on each other in a circle, the traces are refused, and nothing is written.
- A receive with no send doesn't wait for its link's earlier sends, so it may be shown before them.
- Clocks are fitted one at a time. Where links carry only short bursts, smoothing may then move
  events, even by milliseconds. The uncertainty includes that.
- A trace that's cut short is refused. `dump` lists all that comes before the damage, and then fails.
- The format has no checksum, so about half of all flipped bits are accepted.
- `--steady-for` may count the core's nanoseconds, the reference's or a perfect clock's, and the
  bounds hold for each. A clock is assumed to get through at least an eighth of NS in every stretch.
- Rule 1 holds with `--step`, so a receive that would share its send's step goes to the next. A
  successful run warns exactly when that has happened.

The rest:
- A send with no receive, or a receive with no send, stays on the timeline and is counted in the
  summary. Neither counts as an exchange, and nor does a core's message to itself.
- Cores that no messages join form separate groups, each with its own reference. Times can't be
  compared between groups.
- A group's reference is the lowest core in its largest set of cores that can all reach each other.
- A time can be negative, if the event came before the reference's counter was 0.
- `--wander` is in nanoseconds of the clock that strays.
- `--max-drift` allows a fast clock a little more than it says: 1002 ppm for 1000, and 125,000 for
  100,000. `min_ppm` and `max_ppm` are rounded outward.
- Smoothing only moves events later, and may move the reference's too.
- Events that `--step` has put off wait in memory, which rule 6 limits. A run stops only when an event
  belongs before one that had to be let go, so a long wait that no other event passes is no failure.
- If thousands of messages are under way on one link (as few as 16, on a board with very many links),
  some of their send times are forgotten. That can worsen the fit, but the bounds stay true. Losses
  on one link don't make another forget any, unless that one has lost many too.
- Buffers are filled as they're needed, so on a board with very many links, memory rises for tens
  of millions of events before it reaches its limit.
- With `--steady-for`, as without it, the cores that reach the reference and hear back from it are
  strained together, and share one `wander_ns`.
- With `--steady-for`, a link that has more quick messages than its share of memory keeps a sample
  of them. That can worsen the fit, but the bounds stay true.
- One-way cores are followed only as far as `--wander` lets a clock bend, or the `wander_ns` of a
  strained group. With none, they keep one straight line, in several pieces.
- A one-way cluster that has no room between its neighbors is moved as a whole, by one distance for
  the whole capture.
- The limit in rule 11 outranks the messages. Where a one-way core's straight line is further out than
  that, as it can be far down a chain of rarely used links, the core stays at the limit, and
  smoothing puts its messages in order.
- A core whose events all have one time has a piece of no length. With `--steady-for`, a trace that
  lasts under 2 ns has no drift.
- `mend -o` won't replace a trace, and `simulate` won't write into a folder that has files.
- The `--clocks` file is saved last, so a run that can't finish its timeline leaves that file alone.
- If `mend` is killed, it leaves a hidden file beside each output, until the next run to that name.
