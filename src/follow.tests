import codec
import random
import system { FakeDisk }
import ./fit { Piece }
import ./mend { CoreSummary }
import ./samples
import ./stages { mended }
import ./true_runs {
  ClusteredBoard, Message, Sine, TrueClock, TrueTrace, Wiring, cascading_run, clustered_run,
  open_run, perfect_clock, warming_run,
}

with Fs, Disk, FileInfo, FileControl = FakeDisk.new()

const second = 1_000_000_000

// How far an event is from the truth.
data Miss { distance: Int, true_time: Int, core: u8 }

data Outcome { cores: List<CoreSummary>, misses: List<Miss>, moved_events: Int }

// The defaults are README.md's options. Core 0 has to be the reference.
fn outcome_of(run: [TrueTrace], wander: Int = 200, steady_for: SteadyFor? = second) -> Outcome {
  (timeline, summary) = mended(open_run(run), 65_536, 1000, wander, steady_for: steady_for)
  misses = timeline.map(entry => {
    true_time = run[entry.core].true_times[entry.index]
    distance = (entry.time - Int(run[0].clock.reading(true_time) / second)).abs()
    Miss { distance, true_time, core: entry.core }
  })

  expect summary.cores[0].fit.standing is :reference
  expect summary.cores.all(
    core => core.fit.standing is not :bounded(Bound { is_strained: true, .. })
  )
  Outcome {
    cores: summary.cores,
    misses,
    moved_events: summary.cores.sum(core => core.smoothing.moved_events),
  }
}

// The worst miss between these seconds.
fn Outcome.worst_miss(self, from: Int = 0, to: Int = 61) -> Int {
  @misses
      .filter(miss => from * second <= miss.true_time < to * second)
      .map(miss => miss.distance)
      .max()
    else panic("there are marks")
}

// The worst miss on the reference and the aligned cores.
fn Outcome.worst_bounded_miss(self) -> Int {
  @misses
      .filter(miss => @cores[miss.core].fit.standing is not :one_way(_))
      .map(miss => miss.distance)
      .max()
    else panic("the reference has events")
}

fn Outcome.worst_uncertainty(self) -> Int {
  @cores.map(core => core.uncertainty() else panic("it's bounded")).max() else 0
}

test "four busy cores that warm and cool for a minute are followed closely" {
  outcome = outcome_of(warming_run(4, 42_000, each(1, 2), (_, _, _) => true))
  expect outcome.moved_events < outcome.misses.size / 100
  expect outcome.worst_miss() < 1000 and outcome.worst_uncertainty() < 5000
}

// Either nobody writes for 20 s, or only the reference is left out.
test "a silence doesn't spoil the pieces outside it, or need smoothing" {
  is_total = each(true, false)
  outcome = outcome_of(
    warming_run(
      4,
      10_000,
      1,
      (from, to, now) => not (20 <= now < 40 and (is_total or from * to == 0)),
    )
  )
  expect outcome.moved_events == 0
  expect outcome.worst_miss(0, 20) < 1000 and outcome.worst_miss(40, 61) < 1000
  expect 5000 < outcome.worst_miss() <= outcome.worst_uncertainty() < 300_000
  for core in outcome.cores[1..] {
    for Piece { from, uncertainty, .. } in core.fit.pieces(core.tally) {
      is_measured = not (19 <= (from.x - core.tally.first_time) / second <= 40)
      if is_measured { expect uncertainty is some(limit) and limit < 5000 }
    }
  }
}

// A correction that stopped at the last exchange would be off by milliseconds.
test "the correction carries on before the first exchange and after the last" {
  outcome = outcome_of(warming_run(4, 10_000, 1, (_, _, now) => 20 <= now < 40))
  expect outcome.worst_miss(19, 41) < 2000 and outcome.worst_miss() < 200_000
  expect outcome.worst_miss() <= outcome.worst_uncertainty() < 2_000_000
}

test "one-way cores are followed, to within the latency of each link" {
  leads_away = each(true, false)
  outcome = outcome_of(warming_run(4, 10_000, 1, (from, to, _) => if leads_away {
    to == from + 1
  } else {
    to < from
  }))

  expect outcome.cores[1..].all(
    core => core.fit.standing is :one_way(0) and core.uncertainty() is none
  )
  expect outcome.moved_events == 0 and outcome.worst_miss() < 2500
}

test "a ring's latency is shared among its links" {
  outcome = outcome_of(warming_run(12, 100_000, 1, (from, to, _) => to == (from + 1) % 12))
  expect outcome.moved_events == 0 and outcome.worst_miss() < 1000
}

// At first all the cores write to the reference. Then they make a chain that ends with core 4 and
// it.
test "a core is followed by whichever route it has at the time" {
  outcome = outcome_of(warming_run(5, 20_000, 1, (from, to, now) => {
    if now < 10 {
      from * to == 0
    } else {
      (from - to).abs() == if from * to == 0 { 4 } else { 1 }
    }
  }))

  expect outcome.moved_events == 0 and outcome.worst_miss() < 1000
  expect outcome.worst_uncertainty() < 15_000
}

test "a link that takes turns in each direction is followed throughout" {
  outcome = outcome_of(warming_run(2, 5000, 1, (from, _, now) => (from == 0) == (now % 20 < 10)))
  expect outcome.moved_events == 0 and outcome.worst_miss() < 1000
}

test "clusters that each write to the one before leave the reference where it is" {
  board = each(
    ClusteredBoard { wiring: :ring, count: 4, size: 8, slow: 100_000 },
    ClusteredBoard { wiring: :ring, count: 8, size: 8, slow: 100_000 },
    ClusteredBoard { wiring: :ring, count: 2, size: 32, slow: 200 },
    ClusteredBoard { wiring: :ring, count: 4, size: 4, slow: 1_000_000 },
    ClusteredBoard { wiring: :two_way_chain, count: 3, size: 16, slow: 100_000 },
  )
  run = clustered_run(board, 1, first => (first, first - board.size))
  outcome = outcome_of(run, each(200, 0))
  expect outcome.worst_bounded_miss() <= 10_000
  expect outcome.worst_miss() <= 2 * outcome_of(run, 0, none).worst_miss() + 10_000
}

// Each line is a trace, in base64. The clocks are perfect, and tick once a microsecond.
const coarse_boards = embed "../test/boards/"

test "clusters with coarse clocks and few messages stay near the times that they recorded" {
  (_, lines) = coarse_boards[each(0..3)]
  files = lines.words().map(line => codec.from_base64(line) else panic("it's base64"))
  (timeline, _) = mended(samples.open_files(files), 65_536, 1000, 2000, steady_for: 50_000_000)
  for entry in timeline { expect (entry.time - entry.event.time).abs() <= 2_000_000 }
}

test "a large board's one-way cores stay near their true times" {
  run = cascading_run(each(128, 256), each(1, 2, 3))
  expect outcome_of(run, each(200, 0)).worst_miss() <= second / 10
}

type ClusterCount = Int where 2 <= it <= 8
type ClusterSize = Int where 1 <= it <= 8
type Latency = Int where 200 <= it <= 1_000_000

// A one-way link hides its own latency, and can excuse no more than that.
test "however clusters are joined one way, no core is further out than the latencies add up to" (
  wiring: Wiring,
  count: ClusterCount,
  size: ClusterSize,
  slow: Latency,
  has_wander: Bool,
  seed: u64,
) {
  var rng = random.new(seed)
  run = clustered_run(ClusteredBoard { wiring, count, size, slow, seconds: 3 }, seed, first => {
    (own, earlier) = (first + rng.below(size), first - 1 - rng.below(min(first, 2 * size)))
    if rng.below(4) == 0 { (earlier, own) } else { (own, earlier) }
  })

  outcome = outcome_of(run, if has_wander { 200 } else { 0 })
  expect outcome.worst_bounded_miss() <= 10_000
  expect outcome.worst_miss() <= count * (2 * slow + 400 * size)
}

test "a burst of losses on one link doesn't misplace a core on another" {
  var rng = random.new(1), messages = List<Message>()
  for (sender, receiver) in [(0, 1), (1, 0), (2, 0)] {
    messages.extend(true_runs.regular_messages(sender, receiver, 60_000, 1_000_000, 200, edit rng))
  }

  (count, gap) = each((100_000, 500), (100_000, 10), (400_000, 100))
  for i in 0..count {
    messages.push(Message { sender: 1, receiver: 0, sent: second + i * gap, latency: none })
  }

  swaying = TrueClock {
    ..perfect_clock,
    sways: [Sine { amplitude: 20e3, period: 20e9, phase: 0.0 }],
  }

  run = true_runs.run_of([perfect_clock, perfect_clock, swaying], messages)
  expect outcome_of(run).worst_miss() < 1000
}
