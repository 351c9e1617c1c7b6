#!/usr/bin/env python3
# Checks that --steady-for doesn't let a guess at one one-way core push the next ever further out.
# It mends a thousand boards whose clocks are steady, and compares each event with its true time.
# It takes a few minutes. Run it with the built program as $PROGRAM.
import multiprocessing, os, random, struct, subprocess, tempfile

FOLLOWING = [["--steady-for", "1000000000"], ["--steady-for", "1000000000", "--wander", "200"]]

# How many clusters, their size, the least latency between them, and whether they're two-way chains.
SHAPES = [
    (4, 8, 100_000, False), (8, 8, 100_000, False), (2, 32, 200, False), (4, 4, 1_000_000, False),
    (2, 4, 1_000_000, False), (2, 16, 200, False), (8, 8, 1_000_000, False), (4, 16, 100_000, True),
]


def add_message(events, sender, receiver, number, sent, latency):
    events[sender].append((sent, 2, receiver, number))
    events[receiver].append((sent + latency, 3, sender, number))


# A board is each core's events, and each clock's offset and rate. On this one the clocks are perfect,
# and one core of each cluster writes to the cluster before. Each link is busy for the whole 10 s.
def clustered_board(count, size, slow, is_chain, seed):
    cores, rand = range(count * size), random.Random(seed).random
    if is_chain:
        links = [(a + i, a + 1 - i, 200) for a in cores if (a + 1) % size for i in (0, 1)]
    else:
        links = [(a, a - a % size + (a + 1) % size, 200) for a in cores]
    events = [[] for _ in cores]
    for a, b, latency in links + [(a, a - size, slow) for a in cores[size::size]]:
        for number in range(500):
            add_message(events, a, b, number, (number + rand() / 2) * 2e7, latency * (1 + rand()))
    return [sorted(own) for own in events], [(0, 1) for _ in cores]


# Each core writes to a few of the next eight, and each link is busy for only part of the 10 s. The
# clocks start within 1 ms of core 0's, and run within 50 ppm of it.
def cascading_board(cores, seed):
    rand, events = random.Random(seed).random, [[] for _ in range(cores)]
    for a in range(cores):
        for b in range(a + 1, min(a + 9, cores)):
            if rand() > 0.3:
                continue
            start, end = sorted([rand() * 1e10, rand() * 1e10])
            for number, sent in enumerate(sorted(start + (end - start) * rand() for _ in range(50))):
                add_message(events, a, b, number, sent, 1000)
    clocks = [(0, 1)] + [(rand() * 1e6, 1 + (rand() - 0.5) * 1e-4) for _ in range(1, cores)]
    return [sorted(own) for own in events], clocks


def varint(n):
    return bytes([n] if n < 128 else [n % 128 + 128, n // 128])


def write_traces(folder, events, clocks):
    paths = [f"{folder}/{core}.trace" for core in range(len(events))]
    for core, (offset, rate) in enumerate(clocks):
        with open(paths[core], "wb") as file:
            file.write(b"MCT1" + struct.pack("<BBQ", core, 32, 10**8))
            for time, tag, peer, number in events[core]:
                stamp = int(offset + rate * time) // 10
                file.write(struct.pack("<BIB", tag, stamp, peer) + varint(number))
            file.write(b"\5" + varint(len(events[core])))
    return paths


# Returns the worst error of any event, and the worst on a core that isn't one-way.
def worst_errors(paths, options, events, clocks):
    lines = subprocess.check_output([os.environ["PROGRAM"], "mend", *paths, *options]).splitlines()
    rows = [line.split() for line in lines[-len(paths) - 1:-1]]
    references = [clocks[int(row[1] if row[3] == b"-" else row[3])] for row in rows]
    errors = [0] * len(paths)
    for line in lines[1:-len(paths) - 2]:
        time, core, index = map(int, line.split(b"\t", 3)[:3])
        offset, rate = references[core]
        errors[core] = max(errors[core], abs(time - offset - rate * events[core][index][0]))
    return max(errors), max(error for error, row in zip(errors, rows) if row[2] != b"one-way")


def check_clusters(shape, seed):
    board = clustered_board(*shape, seed)
    with tempfile.TemporaryDirectory() as folder:
        paths = write_traces(folder, *board)
        plain, _ = worst_errors(paths, [], *board)
        for options in FOLLOWING:
            worst, bounded = worst_errors(paths, options, *board)
            assert bounded <= 10_000 and worst <= 2 * plain + 10_000, (shape, seed, options)


def check_cascade(cores, seed):
    board = cascading_board(cores, seed)
    with tempfile.TemporaryDirectory() as folder:
        paths = write_traces(folder, *board)
        for options in FOLLOWING:
            assert worst_errors(paths, options, *board)[0] <= 100_000_000, (cores, seed, options)


if __name__ == "__main__":
    seeds = range(1, 101)
    with multiprocessing.Pool() as pool:
        pool.starmap(check_clusters, [(shape, seed) for shape in SHAPES for seed in seeds])
        pool.starmap(check_cascade, [(cores, seed) for cores in (128, 256) for seed in seeds])
