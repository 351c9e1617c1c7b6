# Notes

## Open questions about the spec
None.

## What must always hold
1. A message is never shown as received before it was sent, or at the same time.
2. Each core's events keep their order, and the timeline never runs backward.
3. No event is lost or duplicated, so a trace that's cut short is refused.
4. A core is marked as unaligned exactly when it exchanged no messages with another core.
5. If the clocks behave as `--max-drift`, `--wander` and `--steady-for` say, no core is strained, and
   no event is further from its true time than its core's uncertainty says. Before smoothing, it's no
   further than its piece's says.
6. Memory has a ceiling that doesn't depend on the capture's length, though a board with very many
   links may take tens of millions of events to reach it. With the default window, no board takes
   over 1 GB.
7. No board and no damaged trace crashes the command, and a failed run never spoils a file.
8. A core's pieces run from its first event to its last without a gap or a jump, and give each
   event's time before smoothing to within 2 ns.
9. Every `time_ns` is a multiple of `--step`, and less its `shift_ns` it's the same whatever the step.
   In a successful run, the step moves no event further than rounding and rules 1 and 2 need.
10. `--steady-for` never takes a one-way core's correction further from its straight line than the
    limit in README.md. That outranks the messages: where they call for more, as they can far down a
    chain of rarely used links, the core stays at the limit and smoothing puts them in order.

## Other rules
A *group* is a set of cores that messages join, and a *cluster* is a set that can all reach each other.

**Messages**
- A send with no receive, or a receive with no send, stays on the timeline and is counted in the
  summary. Neither counts as an exchange, and nor does a core's message to itself. Such a receive
  doesn't wait for its link's earlier sends, so it may be shown before them.
- Traces whose receives wait on each other in a deadlock are refused, and nothing is written.
- Memory's ceiling can worsen a fit, but the bounds stay true. A link forgets some send times if
  thousands of its messages are under way (as few as 16, on a board with very many links). Losses on
  one link don't make another forget any, unless that one has lost many too. With `--steady-for`, a
  link that has more quick messages than its share of memory keeps a sample of them.

**Clocks**
- Each group has its own reference, which is the lowest core in its largest cluster. Times can't be
  compared between groups.
- The cores in a reference's cluster are strained together, and share one `wander_ns`.
- A one-way cluster that has no room between its neighbors is moved as a whole, by one distance for
  the whole capture.
- One-way cores are followed only as far as `--wander` lets a clock bend, or the `wander_ns` of a
  strained group. With none, they keep one straight line, in several pieces.
- A core whose events all have one time has a piece of no length. With `--steady-for`, a trace that
  lasts under 2 ns has no drift.
- A time can be negative, if the event came before the reference's counter was 0.
- Smoothing may move the reference's events too.

**Options**
- `--wander` is in nanoseconds of the clock that strays.
- `--steady-for` may count the core's nanoseconds, the reference's or a perfect clock's, and the
  bounds hold for each. A clock is assumed to get through at least an eighth of NS in every stretch.
- `--max-drift` allows a fast clock a little more than it says: 1002 ppm for 1000, and 125,000 for
  100,000. `min_ppm` and `max_ppm` are rounded outward.

**Files**
- `dump` lists all that comes before a trace's damage, and then fails.
- `mend` won't replace a trace with an output, and `simulate` won't write into a folder that has files.
- The `--clocks` file is saved last, so a run that can't finish its timeline leaves that file alone.
- If `mend` is killed, it leaves a hidden file beside each output, until the next run to that name.
