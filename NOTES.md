# Notes

## Open questions about the spec
- **Which file format?** The spec gives none, and no simulator. So README.md defines a format, and
  the command has a simulated machine of its own that writes it.
- **Can messages overtake each other?** It's assumed that they can't between the same two cores, as
  with a hardware mailbox, though they may be lost. A trace that says otherwise is refused.
- **What if no order is possible,** because receives wait on each other in a circle? No change to
  the clocks can mend that, so the traces are refused, and nothing is written.

## What must always hold
1. A message is never shown as received before it was sent, or at the same time.
2. Each core's events keep their order, and the timeline never runs backward.
3. No event is lost or duplicated. A trace that's cut short is refused.
4. A core is marked as unaligned exactly when it exchanged no messages with another core.
5. If the clocks run at steady rates, no event is further from its true time than its core's
   uncertainty says.
6. A longer trace doesn't need more memory.
7. A damaged trace never crashes the command, and a failed run never spoils a file.
