# Reviews
Each review describes the program as it was at the commit that it names. Both bugs have since been
fixed, and slow/runaway.py checks their boards.

## 2027-01-08, at 15a2030
One bug was found.

### Bug: `--steady-for` puts one-way cores hours or years out, or crashes
**Input.** This script, board.py, writes an undamaged capture of 10 s. Each core writes to a few of
the next eight, each link is busy for part of the capture, and every message takes 1 µs. The clocks
are steady, start within 1 ms of core 0's, and run within 50 ppm of it.

```python
import os, random, struct, sys
folder, (cores, seed) = sys.argv[1], map(int, sys.argv[2:])
rand, events = random.Random(seed).random, [[] for _ in range(cores)]
for a in range(cores):
    for b in range(a + 1, min(a + 9, cores)):
        if rand() > 0.3: continue
        start, end = sorted([rand() * 1e10, rand() * 1e10])
        sends = sorted(start + (end - start) * rand() for _ in range(50))
        for number, sent in enumerate(sends):
            events[a].append((sent, 2, b, number))
            events[b].append((sent + 1000, 3, a, number))
os.mkdir(folder)
for core, own in enumerate(events):
    offset, rate = (rand() * 1e6, 1 + (rand() - 0.5) * 1e-4) if core else (0, 1)
    with open(f"{folder}/{core}.trace", "wb") as file:
        file.write(b"MCT1" + struct.pack("<BBQ", core, 32, 10**8))
        for time, tag, peer, number in sorted(own):
            file.write(struct.pack("<BIBB", tag, int(offset + rate * time) // 10, peer, number))
        file.write(bytes([5, len(own) % 128 + 128, len(own) // 128]))
```

    python3 board.py a 128 36
    tmp/main mend a/*.trace --steady-for 1000000000 --wander 200
    python3 board.py b 256 22
    tmp/main mend b/*.trace --steady-for 1000000000 --wander 200

**Right answer.** Each should give a timeline of about 10 s, with offsets of milliseconds at most.
The options are README.md's own example, and the clocks keep their promise. A one-way core's times
are "a best guess with no bound", but no two clocks here are ever 2 ms apart. NOTES.md rules out a
crash even for damaged traces. With no options, the timelines end at 9.96 s and 9.99 s.

**What it did.**
- Board a exits 0, and its timeline ends at 87,608,456,704,217 ns, which is **24 hours**. Core 127's
  `offset_ns` is 87598955447270, and its `max_shift_ns` is 0.
- Board b exits 101 with `stopped: Overflow at src/guess.stet:166`, and writes no timeline.

Without `--wander`, a ends at 495 s and b still crashes. Of seeds 1 to 100 on 256 cores, 8 crash and
30 more end after 11 s. Seed 10 ends after nearly 12 years. On 128 cores, 8 end after 11 s. Boards
like these also crashed with 500 messages on each link, or with a few links that lead back. Of 200
such boards of each size, the worst error was 0.5 s on 64 cores, and 4 ms on 32. Some boards with
wild clocks stop at src/guess.stet:89, `"it's a time"`, instead.

### For the owner to decide
These aren't counted as bugs, but could hurt a user. README.md or NOTES.md names the first two.
1. **A `--step` above the latency stretches the capture, and exits 0.** This is the open question in
   NOTES.md. `simulate --cores 5 --silent 1 --events 300000` gives a timeline of 0.275 s. With
   `--step 1000000` it lasts 17.3 s, where the ticket's rounding would move nothing by a whole
   millisecond. Only the shifts and uncertainties show it. Should the command warn, or refuse?
2. **`--step` can move a core that exchanged no messages by seconds.** In that run, unaligned core 4
   is moved by up to 10.2 s, though no message needs that. With `--window 300000` it's moved by under
   1 ms, as the ticket says.
3. **`mend … --clocks out > out` exits 0, and leaves only the clocks.** The timeline is lost. The same
   slip with `-o out` is refused.

Flipped bits are already settled. Of the 3,360 in one small trace, 1,842 were accepted, and in 37 the
core stayed `aligned` while an event moved by over twice that core's uncertainty.

### Tried, with nothing else wrong
- About 14,000 boards of 2 to 10 cores, made from known clocks: 1 Hz to 100 GHz, stamps of 1 to 32
  bits, drift, wander, bursts, losses and traces that start late, with and without `--steady-for`.
  Uncertainties held, no honest clock was strained, and the table of clocks converted every event.
  `--step` matched a separate model, and so did the summary's counts of moves.
- About 53,000 boards of 2 to 256 cores with wild times, ties and extreme options. Thirteen crashed,
  all with 256 cores and `--steady-for`, in the same place as above.
- Meshes, rings and pipelines of 256 cores and 2 million events, strained or not. None took over 8 s
  or 110 MB.
- A trace cut at every byte, named twice, piped in, and replaced or cut short during a run. Outputs
  reached by links, a full standard output, and odd values of `--step`.

## 2027-01-08, second review, at 3680c6e
One bug was found. It may share a cause with the one above, which is still open. But it needs no
large board, quiet links or drift, and it moves the reference too, so try any fix on both.

### Bug: with `--steady-for`, clusters joined one way move even the reference by years, or crash
**Input.** This script, rings.py, writes an undamaged capture of 10 s in which **all the clocks are
perfect and agree**. The cores form rings, whose messages take 200 to 400 ns. One core of each ring
also writes to the previous ring, which takes from `slow` ns to twice that. Every link carries 50
messages a second throughout.

```python
import os, random, struct, sys
folder, (rings, size, slow, seed) = sys.argv[1], map(int, sys.argv[2:])
cores, rand = range(rings * size), random.Random(seed).random
links = [(a, a - a % size + (a + 1) % size, 200) for a in cores]
links += [(a, a - size, slow) for a in cores[size::size]]
events = [[] for _ in cores]
for a, b, latency in links:
    for number in range(500):
        sent = (number + rand() / 2) * 2e7
        events[a].append((sent, 2, b, number))
        events[b].append((sent + latency * (1 + rand()), 3, a, number))
def varint(n): return bytes([n] if n < 128 else [n % 128 + 128, n // 128])
os.mkdir(folder)
for core, own in enumerate(events):
    with open(f"{folder}/{core}.trace", "wb") as file:
        file.write(b"MCT1" + struct.pack("<BBQ", core, 32, 10**8))
        for time, tag, peer, number in sorted(own):
            file.write(struct.pack("<BIB", tag, int(time) // 10, peer) + varint(number))
        file.write(b"\5" + varint(len(own)))
```

    python3 rings.py a 4 8 100000 1
    tmp/main mend a/*.trace --steady-for 1000000000 --wander 200

**Right answer.** The timeline should run from about 0 to 10 s, with the reference's events about
where it recorded them, since the traces hold no contradiction to mend. With no options, no event is
shifted on any board below.

**What it did.** Each exits 0 unless it crashes. The aligned cores move along with the reference.
Their uncertainties include the move, but none is `strained`.

| Rings, size, slow, seed | Cores | `--wander` | Result |
|-|-|-|-|
| `4 8 100000 1` | 32 | 200 | The timeline ends at 75,148,476,660,855,667 ns, which is **2.4 years**. |
| `8 8 100000 1` | 64 | 200 | Exit 101, `stopped: Overflow at src/guess.stet:165`, and no timeline. |
| `2 32 200 92` | 64 | 200 | The reference moves by 156 years, though no link is slow. |
| `4 4 1000000 62` | 16 | 200 | The timeline lasts 187 s. |
| `2 4 1000000 70` | 8 | 200 | The reference moves by 16 ms. |
| `2 16 200 46` | 32 | 0 | The reference moves by 4.4 s. |
| `8 8 1000000 28` | 64 | 0 | The same crash. |

It's the usual result on the first two boards: of seeds 1 to 100, 80 last over 11 s on the first, and
99 crash on the second. The other rows show their worst seeds. Clusters that are two-way chains of 16
cores, in place of rings, also moved the reference, by up to 9 hours. README.md's "A known bug" names
only "a large board's one-way cores", which is too narrow.

### For the owner to decide
These aren't counted as bugs, and the uncertainties held in each. They go beyond what NOTES.md says.
1. **One clock that stops spoils the good cores' times.** Four cores with perfect clocks all wrote to
   each other for 60 s, and core 3's counter stopped for 1 s, as it might in sleep. Cores 1 and 2 were
   given a `drift_ppm` of +1002, and the reference moved by 0.5 s. Cores 1 to 3 are all `strained`, so
   the summary doesn't show which trace to leave out. Should it?
2. **Losses on one link worsen the fit of a core on another.** Core 2, whose clock sways by 20 µs,
   wrote to core 0 each millisecond for 60 s, with never two messages under way. With the options
   above, it was placed within 1 µs. Adding 100,000 lost messages from core 1 to core 0, all within
   50 ms, put it 32 µs out, and moved the reference by 31 µs. 10,000 did no harm.
3. **Smoothing moves steady clocks' events even without bursts.** Four chains of 8 cores, with
   latencies from 200 ns, were joined both ways by links of 1 ms or more. All were always busy. With no
   options, events were shifted by up to 310 µs, though straight lines exist that need no shift.

### Tried, with nothing else wrong
- About 12,000 boards of 2 to 256 cores, comparing how far events land from their true times: chains,
  rings, trees, grids, stars and clusters, with replies, phases, bursts and slow messages. Every
  uncertainty held, and no board whose cores all reach each other ran away or crashed.
- 30,000 small boards against a separate model of refusals, statuses, references, message totals and
  `dump`'s times. They had missing cores, messages to self, reordered events, numbers up to 2^62,
  padded varints and runs of empty turns records.
- 4,000 runs of `simulate` and then `mend`, at the edges of their options, including `--window`. Where
  `mend` was told the truth, the simulated drifts were within the summary's limits.
- 256 cores that all write to each other, with clocks that warm or stop: at most 29 s and 303 MB.
- A write that fails partway (by a limit on file size), four runs saving to one name at once, named
  pipes and /dev/stdout as outputs, odd file names, and too few file descriptors.
