# Reviews

## 2027-01-08, at 15a2030
One bug was found.

### Bug: `--steady-for` puts one-way cores hours or years out, or crashes
**Input.** This script, board.py, writes an undamaged capture of 10 s. Each core writes to a few of
the next eight, each link is busy for part of the capture, and every message takes 1 µs. The clocks
are steady, start within 1 ms of core 0's, and run within 50 ppm of it.

```python
import os, random, struct, sys
folder, (cores, seed) = sys.argv[1], map(int, sys.argv[2:])
rand, events = random.Random(seed).random, [[] for _ in range(cores)]
for a in range(cores):
    for b in range(a + 1, min(a + 9, cores)):
        if rand() > 0.3: continue
        start, end = sorted([rand() * 1e10, rand() * 1e10])
        sends = sorted(start + (end - start) * rand() for _ in range(50))
        for number, sent in enumerate(sends):
            events[a].append((sent, 2, b, number))
            events[b].append((sent + 1000, 3, a, number))
os.mkdir(folder)
for core, own in enumerate(events):
    offset, rate = (rand() * 1e6, 1 + (rand() - 0.5) * 1e-4) if core else (0, 1)
    with open(f"{folder}/{core}.trace", "wb") as file:
        file.write(b"MCT1" + struct.pack("<BBQ", core, 32, 10**8))
        for time, tag, peer, number in sorted(own):
            file.write(struct.pack("<BIBB", tag, int(offset + rate * time) // 10, peer, number))
        file.write(bytes([5, len(own) % 128 + 128, len(own) // 128]))
```

    python3 board.py a 128 36
    tmp/main mend a/*.trace --steady-for 1000000000 --wander 200
    python3 board.py b 256 22
    tmp/main mend b/*.trace --steady-for 1000000000 --wander 200

**Right answer.** Each should give a timeline of about 10 s, with offsets of milliseconds at most.
The options are README.md's own example, and the clocks keep their promise. A one-way core's times
are "a best guess with no bound", but no two clocks here are ever 2 ms apart. NOTES.md rules out a
crash even for damaged traces. With no options, the timelines end at 9.96 s and 9.99 s.

**What it did.**
- Board a exits 0, and its timeline ends at 87,608,456,704,217 ns, which is **24 hours**. Core 127's
  `offset_ns` is 87598955447270, and its `max_shift_ns` is 0.
- Board b exits 101 with `stopped: Overflow at src/guess.stet:166`, and writes no timeline.

Without `--wander`, a ends at 495 s and b still crashes. Of seeds 1 to 100 on 256 cores, 8 crash and
30 more end after 11 s. Seed 10 ends after nearly 12 years. On 128 cores, 8 end after 11 s. Boards
like these also crashed with 500 messages on each link, or with a few links that lead back. Of 200
such boards of each size, the worst error was 0.5 s on 64 cores, and 4 ms on 32. Some boards with
wild clocks stop at src/guess.stet:89, `"it's a time"`, instead.

### For the owner to decide
These aren't counted as bugs, but could hurt a user. README.md or NOTES.md names the first two.
1. **A `--step` above the latency stretches the capture, and exits 0.** This is the open question in
   NOTES.md. `simulate --cores 5 --silent 1 --events 300000` gives a timeline of 0.275 s. With
   `--step 1000000` it lasts 17.3 s, where the ticket's rounding would move nothing by a whole
   millisecond. Only the shifts and uncertainties show it. Should the command warn, or refuse?
2. **`--step` can move a core that exchanged no messages by seconds.** In that run, unaligned core 4
   is moved by up to 10.2 s, though no message needs that. With `--window 300000` it's moved by under
   1 ms, as the ticket says.
3. **`mend … --clocks out > out` exits 0, and leaves only the clocks.** The timeline is lost. The same
   slip with `-o out` is refused.

Flipped bits are already settled. Of the 3,360 in one small trace, 1,842 were accepted, and in 37 the
core stayed `aligned` while an event moved by over twice that core's uncertainty.

### Tried, with nothing else wrong
- About 14,000 boards of 2 to 10 cores, made from known clocks: 1 Hz to 100 GHz, stamps of 1 to 32
  bits, drift, wander, bursts, losses and traces that start late, with and without `--steady-for`.
  Uncertainties held, no honest clock was strained, and the table of clocks converted every event.
  `--step` matched a separate model, and so did the summary's counts of moves.
- About 53,000 boards of 2 to 256 cores with wild times, ties and extreme options. Thirteen crashed,
  all with 256 cores and `--steady-for`, in the same place as above.
- Meshes, rings and pipelines of 256 cores and 2 million events, strained or not. None took over 8 s
  or 110 MB.
- A trace cut at every byte, named twice, piped in, and replaced or cut short during a run. Outputs
  reached by links, a full standard output, and odd values of `--step`.
