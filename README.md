# clockmend

Each core of a board has its own clock, so its traces can show a reply arriving before the question.
`clockmend` reads a packed trace from each core, corrects the clocks, and writes one timeline in
which every message is received after it was sent. It says how uncertain each core's times are.

The order of that timeline is proved, and so is that no event is lost or duplicated. How close its
times come to the true ones is only tested. "What's proved and what's tested" says more, and "Known
limits" says where the results can disappoint.

## Mending a board
You need one trace for each core, written as "The trace format" describes. If you have no board to
hand, the command can simulate one. These lines build the command, make the traces of five cores,
list the start of one by its own clock, and mend them all:

    stet build -o tmp/clockmend
    tmp/clockmend simulate -o tmp/board --cores 5 --silent 1
    tmp/clockmend dump tmp/board/core1.trace | head
    tmp/clockmend mend tmp/board/*.trace -o tmp/timeline.tsv

The rest of this page's examples use that board. `simulate` prints the true drifts, which you can
compare with those that `mend` finds. To see events being smoothed into order, simulate another board
with `--wander 2000`.

Each command has `--help`. The exit code is 1 if the traces are damaged or contradict each other. It's
2 if an option is wrong or doesn't suit the traces, or if a file can't be read or written.

## The timeline
The timeline has a line for each event, with tabs between its columns. tmp/timeline.tsv begins like
this:

    # time_ns  core  index  event    peer  value  shift_ns
    521145     2     0      send     3     0      0
    521547     1     0      send     2     0      0
    522594     3     0      receive  2     0      0

`index` is the event's position in its core's trace, `value` is a message's number or a mark's label,
and `shift_ns` is how far smoothing and `--step` moved the event. A summary follows, which `-o` also
prints on standard error. Here are its first columns, for three of the cores:

    #  core  status     reference  events  uncertainty_ns  offset_ns  drift_ppm   min_ppm   max_ppm
    #     0  reference          -   19837               2          -          -         -         -
    #     1  aligned            0   20043             285    -176733    -62.190   -66.824   -57.486
    #     4  unaligned          -   19850       unbounded          -          -         -         -

| Status | Meaning |
|-|-|
| `reference` | Its clock is the timeline's, for all the cores that messages join it to. |
| `aligned` | Messages go to the reference and back, by any route, so its clock is bounded on both sides. |
| `strained` | Messages go both ways, but no steady clocks explain them. `wander_ns` of straying had to be assumed, so the uncertainty and the drift's limits are estimates, and may be too narrow. Try a higher `--max-drift`. |
| `one-way` | Messages don't go both ways, so its times are a best guess, with no bound on their error. See "Known limits". |
| `unaligned` | It exchanged no messages with another core, and keeps its own clock. |

`uncertainty_ns` is the most that any of a core's times can differ from what the reference's clock
really showed, with any shift included. `offset_ns` is what was added to the time of the core's first
event, before smoothing. `drift_ppm` is positive for a fast clock, and `min_ppm` and `max_ppm` bound
it. `moved` and `max_shift_ns` say how many events were shifted, and how far at most.

The bounds assume that each clock keeps a steady rate, within `--max-drift` (1000 ppm) of the
reference's. Wander that's small beside the messages' latency leaves no sign in a trace, so if your
clocks have some, say how much with `--wander`.

## Whole steps
A logic analyser or a waveform viewer works in whole samples. `--step NS`, from 1 (the default) to
1,000,000,000, rounds every core's times up to multiples of NS, after smoothing. With `--step 1000`,
2001 becomes 3000, and -2500 becomes -2000. Times are still written in nanoseconds.

    tmp/clockmend mend tmp/board/*.trace --step 10 -o tmp/timeline.tsv

The move counts in `shift_ns`, `moved`, `max_shift_ns` and `uncertainty_ns`. The rest of the summary,
the `--clocks` file and each `time_ns` less its `shift_ns` are the same whatever the step.

**A receive is still later than its send.** If both would round to the same step, the receive is put
off to the next, and whatever has to follow it moves as far as it must. So a chain of replies takes
at least a step for each message. If the board's replies are quicker than that, the shifts keep
growing, so choose a step below the messages' latency. A successful run that has put off any receive
still exits with 0, but ends its standard error with this line:

    clockmend: warning: --step put off events by up to N ns; try a smaller step

N is the most by which any `time_ns` exceeds that event's smoothed time rounded up.

Events that are put off wait in memory. If more than 65,536 are waiting at once (or `--window`, if
that's more), it may become too late to write another event at its right time. The command then
stops with exit code 2, so use a smaller `--step` or a larger `--window`. The `-o` and `--clocks`
files stay as they were. Standard output may have the timeline's beginning, but has no summary.

## Long captures
Boards warm and cool, so over a long capture no one rate fits a clock. `--steady-for NS` says that
`--max-drift` and `--wander` hold over every stretch of NS nanoseconds, wherever it starts, and
perhaps no longer. Each correction then follows its clock in straight pieces, at most NS/4 long.

    tmp/clockmend mend tmp/board/*.trace --steady-for 1000000000 --wander 200 -o tmp/timeline.tsv

References and statuses are chosen as before, but a core is `strained` only if no such clocks explain
the messages. `drift_ppm` is the average from a core's first event to its last, and has no limits.
Through a silence, and beyond a core's first and last exchanges, the correction carries on and the
uncertainty grows.

**Choosing NS and `--wander`.** They go together, since a longer stretch has more wander.
- Make NS long enough for each core to have several messages each way in a stretch, and short beside
  the time that the board takes to warm. A second is a good start. It has to be at least a 4,096th of
  the longest trace, and if it isn't, the command says what would do.
- If a clock's rate changes by up to R ppm each second, and NS is T seconds, it wanders by
  62.5 × R × T² ns. For a sine of amplitude A and period P, that's 2.5 × A × (T/P)², so 20 µs over
  20 s needs about 125 ns for T = 1. A sudden step of R ppm needs 125 × R × T ns. Add any jitter, and
  round up.
- Each link between a core and its reference adds its latency and about 4 times `--wander` to the
  uncertainty, and more near the ends of a trace. So halving NS helps until latency is most of that.
- Don't leave `--wander` at 0. Overlapping stretches that are exactly straight make one straight
  line.
- If cores are `strained`, raise `--wander` to their `wander_ns`, or shorten NS. Too little wander
  can also go unnoticed: the bounds are then too narrow, and one-way cores aren't followed as
  closely.

## The table of clocks
`--clocks FILE` saves each core's correction, with or without `--steady-for`. Use it to see when a
core can be trusted, or to convert its other logs. There's a line for each piece, by core and then
time, with tabs between its columns. These commands save a table, and show how it begins:

    tmp/clockmend mend tmp/board/*.trace --steady-for 100000000 --wander 200 \
      -o tmp/timeline.tsv --clocks tmp/clocks.tsv
    head -n 4 tmp/clocks.tsv

    # core  from_ns   to_ns      from_offset_ns  to_offset_ns  uncertainty_ns
    0       526475    107900370  0               0             2
    1       698280    22173000   -176736         -175392       1979
    1       22173000  43647720   -175392         -174053       1047

Times are the core's own, as `dump` shows them, and the pieces run from its first event to its last.
To convert a time, add the offset that's interpolated between its piece's ends. For an event, that
gives `time_ns` less `shift_ns`, within 2 ns. The uncertainty is that piece's alone, before
smoothing. References, unaligned cores and, without `--steady-for`, all cores have one piece, if
they have events.

## Known limits
**A one-way core's times are a guess,** since a link that's only used in one direction hides
its own latency. But on every board, `--steady-for` keeps that guess near the straight line that the
core gets without it. Each `time_ns` less its `shift_ns` changes by at most

    2 × drift × T  +  4 × wander × (T / NS, rounded up)

and 3 ns of rounding. T is how long the longest trace lasts, drift is `--max-drift`, and wander is
`--wander`, or a strained group's `wander_ns`. For 10 s with
`--steady-for 1000000000 --wander 200`, that's 20.008 ms.

**A pipeline is off by about one latency for each hop.** Its cores are one-way, so each is placed as
if its quickest messages took almost no time, and those errors add up along the pipeline.

**One counter that stops, as in sleep, strains the good cores too, and moves the reference.** On a
board of four cores, one that stopped for 1 s moved the reference's events by 0.5 s. The other three
were all `strained`, so the statuses don't show which trace to leave out.

**Steady clocks may be smoothed needlessly where latencies differ widely.** Clocks are fitted one at
a time, so the command can miss straight lines that would need no smoothing. Where links carry only
short bursts, events may even move by milliseconds. The uncertainty includes those moves.

**`--clocks out > out` exits with 0 and loses the timeline,** because the table replaces the file
that the timeline was printed to. Save the timeline with `-o`, and the same slip is refused.

## How it works
The traces are read three times, so they have to be files and not pipes.
1. **Extend.** Stamps are extended to full times, and each trace is checked (`packed`, `census`).
2. **Bound.** Receives are paired with sends, keeping only a convex hull of their times for each link
   (`survey`). A core's true clock is a line between the hulls of what it received and what it sent.
   That bounds its offset and drift (`corridor`, `line_bounds`), and one line is chosen (`fit`).
   Cores that can't be bounded are placed afterward, against their neighbors (`one_way`).
3. **Smooth.** Events are merged by their corrected times. A receive that's still too early moves to
   1 ns after its send, and the shift fades by 1 ns in 128 (`merge`). The events before it move on
   the same slope, as far back as `--window` reaches and their own messages allow (`window`).
   With `--step`, times are then rounded up, and the events are sorted again (`stepper`).

With `--steady-for`, the second pass also keeps a hull for each short stretch of each link (`trail`).
What the option promises (`steadiness`) turns those into a floor and a ceiling for each clock
(`envelope`, `curve_bounds`). A curve is guessed from the same messages (`guess`, `follow`), and a
piece's uncertainty is its distance from the floor or the ceiling.

Memory has a limit that depends on the links and the window, and not on a trace's length. On one
test machine, 300 million events from 8 cores took 64 s and 13 MB, and 20 million from 256 cores
that all write to each other took 17 s and 50 MB. With delays that were chosen to fill every link's
hull, such a board took about 230 MB. With the shortest `--steady-for` that's allowed, 20 million
events from 8 cores took about 50 MB and up to twice as long as without it. On 256 cores they took
385 MB, and the worst board that was tried took 575 MB. `--step` added up to 22 MB and 30% more
time to 20 million events from 8 cores.

## The trace format
Fixed-width numbers are little-endian, and a *varint* is unsigned LEB128, up to 2^62.

The header has `MCT1`, the core's number (1 byte), the bits in a stamp (1 byte, from 1 to 32), and
the clock's nominal rate in hertz (8 bytes, up to 100 GHz). Then come records, each after a one-byte
tag:

| Tag | Record | Fields |
|-|-|-|
| 1 | mark | stamp, label (varint) |
| 2 | send | stamp, receiving core (1 byte), message number (varint) |
| 3 | receive | stamp, sending core (1 byte), message number (varint) |
| 4 | turns | how many whole turns of the stamp have passed since the last event (varint) |
| 5 | end | how many marks, sends and receives the file has (varint) |

A stamp is the low bits of the core's counter, in as few bytes as hold them. It stands for the first
count with those bits, from the last event's count or else from 0. So a core that's been quiet for a
whole turn or more has to write a turns record. A clock may run to 2^50 ns, which is 13 days.

A core numbers its messages to each peer one after another, from any start. They arrive in that
order, though some may be lost, and a trace that says otherwise is refused. There's no checksum, so
about half of all flipped bits go unnoticed.

## What's proved and what's tested
It's proved that, on any timeline that the command finishes, every receive is later than its send,
each core's events keep their order, and each event that was read appears exactly once. It's also
proved that a core is unaligned exactly when it exchanged no messages with another. Those proofs
suppose that the traces don't change while they're being read.

Accuracy is only tested, against boards whose true times are known. That includes the offsets, the
drifts and the uncertainties. It's also only tested that files are fetched and saved correctly, that
the text is right, that memory as a whole has a ceiling, and that the command doesn't crash.

`stet prove` checks the proofs, and `stet test --scripts` runs the tests. The details follow.

### Proved
- *Headers.* A header is accepted exactly when the format allows it, and is read as it was written.
- *Reading.* A trace's records are never refused if they're written as the format says, with no
  padded varints or needless turns records. Each event gets its core's true count, however many turns
  the core was quiet for, as a time that's less than 1 ns from the exact one. No bytes can make the
  decoder index out of range or overflow, short of a file of 2^63 events.
- *Matching.* A receive is treated as matched exactly when its send is in the sender's trace.
- *Correcting.* Correcting a clock never swaps two of its events, even across a join between pieces.
- *Pieces.* In the table of clocks, each of a core's pieces starts at the time and offset where the
  previous one ended. A core has none exactly when it has no events. That they run from its first
  event to its last is only tested.
- *Order.* On the timeline, every receive is later than its send, time never runs backward, and each
  core's events keep their order. Smoothing only moves events later.
- *Steps.* Every `time_ns` is a multiple of `--step`, and `time_ns` less `shift_ns` is the same
  whatever the step. No event moves further than it needs: it's just rounded up, or shares a step with
  an earlier event of its core, or is a receive one step after a send that it has to follow. If no
  message in the whole capture has its send and receive round to the same step, each time is just
  rounded up. `--step` only stops a run at an event that belongs before one that it has let go. When
  it lets them go is only tested. *Order* and *No loss* hold with any step.
- *One-way cores.* While clocks are being followed, every guess at such a core stays within a given
  distance of its straight line, at the ends of its pieces. That this amounts to the formula in
  "Known limits", for every event, is only tested.
- *No loss.* Each event that was read is on the timeline once, with what its core recorded.
- *The audit never stops a run,* unless a trace changes while it's being read. The audit is a last
  check of *Order* and *No loss*, made as the timeline is written.
- *Unaligned.* A core is unaligned exactly when no message between it and another core is in both of
  their traces. It's then given no correction for offset or drift.
- *Buffers.* Smoothing holds at most `--window` events, and reading holds 8,192 for each trace.
  Between batches of events, `--step` holds fewer than 131,072, or twice `--window` if that's more.
  Pairing messages keeps at most 2^20 send times, and 64 messages for each link. With `--steady-for`,
  each link also keeps fewer messages than a limit that it's given. Choosing those limits, and the
  ceiling on memory as a whole, are only tested.

### Where the proofs stop
- They don't show that any time is close to the true one. They put no limit on a straight line or an
  aligned core's correction, or on how far smoothing moves an event, even an unaligned core's.
- In the summary, they cover only each core's count of events, and whether it's unaligned. The rest
  is only tested, including the uncertainties and the totals of matched and unmatched messages.
- They cover the events that were read, and suppose that all three readings of a trace give the same
  ones. Fetching its bytes from the file, and refusing a trace that's cut short, are only tested.
- They don't show that good traces get past the checks for misnumbered messages, and for receives
  that wait on each other in a deadlock.
- Writing the timeline, the summary and the table of clocks as text is only tested, and so is the
  warning that `--step` gives.
- Outside the decoder, they say nothing of a run that overflows or otherwise panics, or never ends.

### Checked on every run
Each event still has to pass the audit before it's written, and at the end each core's count has to
equal its trace's, or the command panics. So order holds even if a trace is changed unnoticed between
passes. One whose size or date changes is refused. It's also checked that each core's `drift_ppm` is
within any limits that it has, and that no piece is steep enough to turn time backward, which the
proof of *Correcting* relies on.

### Only tested
- Every event is within its core's uncertainty, and each drift is within its printed limits.
  They're compared with the true clocks of simulated boards, and of separately made runs of up to 64
  cores whose traces start late, end early, back up, come in bursts or wander as far as they may.
  Nothing about the hulls' bounds or the choice of a line is proved.
- With `--steady-for`, every event is within its piece's uncertainty too, and clocks that keep the
  option's promise strain no core. Those clocks sway in sines, or change rate as sharply as they may.
  The envelopes' limits are worked out in floating point, and rounded outward.
- Changing clocks are followed closely, through silences, rings, one-way links and routes that
  change, and the table of clocks converts every event to within 2 ns.
- Clusters of cores that are joined one way leave the reference and the aligned cores within 10 µs of
  their true times, and the one-way cores of 256-core boards stay within 0.1 s. Those captures last
  up to 10 s, and their clocks are steady. slow/runaway.py, which is run by hand, tries a thousand.
- Losses on one link don't make the others forget send times, or misplace their cores.
- A receive with no send moves nothing. A board whose messages never lead back needs no smoothing,
  unless a link has had to forget some of their times or `--steady-for` is given.
- Merging, smoothing and stepping move events just as far as slow, plain versions do.
- The summary counts the moves of `--step`, and the table of clocks is the same with it.
- Arbitrary traces are mended exactly when some order is possible, and extreme times don't overflow,
  on boards of up to 256 cores.
- Damaged traces are mended or refused without a crash, and `-o` and `--clocks` save all or nothing.
- The command's peak memory grows by at most 2 MB from 0.6 to 4.6 million events, on boards of up to
  8 cores (test/memory.sh, which needs GNU time). With `--steady-for`, 20 million events take under
  100 MB on 8 cores (test/follow.sh), and under 1 GB on 256 (slow/largest.sh, which is run by hand).
  Other boards, and all times, were measured by hand.

src/layout.stet states the format for the claims, and src/order.stet states the rules of order. The
lemmas are in src/proofs/. Each module's tests are beside it, those of mending as a whole are in
src/mend_tests/, and those of the command line are in src/main_tests/.
