// Made-up runs whose true times are known. They share nothing with the built-in simulator, and do
// what it doesn't: traces start late and end early, links back up, messages take no time at all,
// and clocks are days apart.
import math { tau }
import random { Rng }
import ./counter { Hertz }
import ./events { Core }
import ./samples { Row }
import ./trace_file { TraceFile }

const billion = 1_000_000_000

const rates: [Hertz] = [
  1_000_000_000, 1_000_000_000, 3_300_000_000, 100_000_000_000, 19_200_000, 32_768,
]

pub data TrueClock { hertz: Hertz, head_start: Int, parts_per_billion: Int, sways: List<Sine> = [] }

// How a clock strays from its steady rate, in nanoseconds.
pub data Sine { amplitude: F64, period: F64, phase: F64 }

// What the clock shows at a true time, exactly, in billionths of a nanosecond.
pub fn TrueClock.reading(self, true_time: Int) -> i128 {
  var reading = i128(@head_start) * billion + i128(true_time) * (billion + @parts_per_billion)
  for Sine { amplitude, period, phase } in @sways {
    stray = amplitude * (1.0 + (tau * F64(true_time) / period + phase).sin())
    reading += i128((1000.0 * stray).to_int() else panic("it's small")) * (billion / 1000)
  }

  reading
}

pub data TrueTrace {
  core: Core,
  clock: TrueClock,
  rows: List<Row> = [],
  true_times: List<Int> = [],
}

pub fn TrueTrace.record(edit self, true_time: Int, kind: events.Kind, peer: Core, value: Int) {
  ticks = Int(@clock.reading(true_time) * @clock.hertz / billion / billion)
  @rows.push(Row { time: ticks, kind, peer, value })
  @true_times.push(true_time)
}

pub fn open_run(run: [TrueTrace]) -> List<TraceFile> {
  samples.open_files(run.map(trace => samples.trace_of(trace.core, trace.rows, trace.clock.hertz)))
}

// A one-way link, with the numbers of the messages that are under way and when each is due.
data Wire { sender: Size, receiver: Size, latency: Int, next_number: Int, mail: Deque<(Int, Int)> }

// No clock's rate is more than `max_drift` ppm from another's, and many are exactly that far.
pub fn random_run(cores: Int, steps: Int, max_drift: Int, seed: u64) -> List<TrueTrace> {
  var rng = random.new(seed), numbers = List.filled_by(256, number => u8(number))
  rng.shuffle(edit numbers)
  var traces = numbers[..cores].sorted()
    .map(core => { TrueTrace { core, clock: random_clock(max_drift, edit rng) } })

  // About half of the traces start late, and half end early.
  spans = List.filled_by(cores, _ => {
    (rng.below(2) * rng.below(1 + steps / 2), steps - rng.below(2) * rng.below(1 + steps / 2))
  })

  gap = 1 << rng.below(30)
  loss = rng.below(2) * rng.below(50)
  var wires = random_wires(cores, gap * (1 + steps / 4), edit rng), now = 0
  for step in 0..steps {
    now += rng.below(gap + 1)
    edit wire = wires[rng.below(wires.size)]
    var core = wire.sender, kind = events.Kind.send, peer = wire.receiver, number = wire.next_number
    if rng.below(8) == 0 {
      (kind, number) = (:mark, step)
    } else if wire.mail.first() is some((first, due)) and due <= now {
      (core, kind, peer, number) = (wire.receiver, :receive, wire.sender, first)
      wire.mail.pop_front()
    } else {
      wire.next_number += 1
      if rng.below(100) >= loss { wire.mail.push_back((number, now + wire.latency)) }
    }

    if spans[core].0 <= step < spans[core].1 {
      traces[core].record(now, kind, if kind is :mark { 0 } else { traces[peer].core }, number)
    }

    // A message with no latency may be taken in the instant that it's sent.
    if kind is :send and wire.mail.size == 1 and wire.mail[0].1 == now and rng.below(2) == 0 {
      if spans[peer].0 <= step < spans[peer].1 {
        traces[peer].record(now, :receive, traces[core].core, wire.mail[0].0)
      }

      wire.mail.clear()
    }
  }

  traces
}

// The cores are joined in a tree, and make a few quick round trips, in bursts that may be many
// minutes apart. So some drifts are known very closely, and others not at all.
pub fn bursty_run(cores: Int, max_drift: Int, seed: u64) -> List<TrueTrace> {
  var rng = random.new(seed), counts = List.filled(cores, 0), now = 0
  var traces = List.filled_by(cores, core => {
    clock = TrueClock { ..random_clock(max_drift, edit rng), hertz: billion }
    TrueTrace { core: u8(core), clock }
  })

  parents = List.filled_by(cores, core => max(core - 1 - rng.below(2), 0))
  for _ in 0..3 * cores {
    if rng.below(6) == 0 { now += rng.below(1 << 40) }
    child = rng.below(cores)
    for (sender, receiver) in [(child, parents[child]), (parents[child], child)] {
      if sender == receiver { continue }
      traces[sender].record(now, :send, u8(receiver), counts[child])
      now += rng.below(1000)
      traces[receiver].record(now, :receive, u8(sender), counts[child])
    }

    counts[child] += 1
  }

  traces
}

// A minute on a board that warms and cools. Each clock strays by a sine of 20 µs, whose period is
// 20 to 60 s, and each message takes 300 ns or more, and typically 500. Each core has a mark every
// tenth of a second. `may_send` is given a sender, a receiver and the time in seconds.
pub fn warming_run(
  cores: Int,
  messages: Int,
  seed: u64,
  may_send: fn(Int, Int, Int) -> Bool,
) -> List<TrueTrace> {
  var rng = random.new(seed), sent = List<Message>(), last_arrivals = Map<(Int, Int), Int>()
  for now in List.filled_by(messages, _ => rng.below(60 * billion)).sorted() {
    sender = rng.below(cores)
    receiver = (sender + 1 + rng.below(cores - 1)) % cores
    if not may_send(sender, receiver, now / billion) { continue }
    wait = (-290.0 * (1.0 - rng.float()).ln()).to_int() else panic("it's small")
    edit arrival = last_arrivals.get_or_insert((sender, receiver), 0)
    arrival = max(now + 300 + wait, arrival)
    sent.push(Message { sender, receiver, sent: now, latency: arrival - now })
  }

  clocks = List.filled_by(cores, _ => {
    sine = Sine { amplitude: 20_000.0, period: 20e9 + 40e9 * rng.float(), phase: tau * rng.float() }
    TrueClock {
      hertz: billion,
      head_start: rng.below(billion),
      parts_per_billion: rng.between(-100_000, 100_000),
      sways: [sine],
    }
  })

  run_of(clocks, sent, mark_times: List.filled_by(601, tenth => tenth * billion / 10))
}

// A message, by its true times. It has no latency if it's lost.
pub data Message { sender: Int, receiver: Int, sent: Int, latency: Int? }

pub const perfect_clock = TrueClock { hertz: 100_000_000, head_start: 0, parts_per_billion: 0 }

data TrueEvent { time: Int, core: Int, kind: events.Kind, peer: Int = 0, number: Int = 0 }

// No message may overtake another on its link. Every core has a mark at each of `mark_times`.
pub fn run_of(clocks: [TrueClock], messages: [Message], mark_times: [Int] = []) -> List<TrueTrace> {
  var history = List<TrueEvent>(), counts = Map<(Int, Int), Int>()
  for Message { sender, receiver, sent, latency } in messages.sorted_by(message => message.sent) {
    edit number = counts.get_or_insert((sender, receiver), 0)
    history.push(TrueEvent { time: sent, core: sender, kind: :send, peer: receiver, number })
    if latency is some(wait) {
      time = sent + wait
      history.push(TrueEvent { time, core: receiver, kind: :receive, peer: sender, number })
    }

    number += 1
  }

  for time in mark_times {
    for core in 0..clocks.size { history.push(TrueEvent { time, core, kind: :mark }) }
  }

  var traces =
    List.filled_by(clocks.size, core => TrueTrace { core: u8(core), clock: clocks[core] })
  for TrueEvent { time, core, kind, peer, number } in history.sorted_by(event => event.time) {
    traces[core].record(time, kind, u8(peer), number)
  }

  traces
}

// A message in each period, which takes from `least` ns to twice that.
pub fn regular_messages(
  sender: Int,
  receiver: Int,
  count: Int,
  period: Int,
  least: Int,
  edit rng: Rng,
) -> List<Message> {
  List.filled_by(count, i => {
    sent = i * period + rng.below(period / 2)
    Message { sender, receiver, sent, latency: least + rng.below(least) }
  })
}

pub type Wiring = ring | two_way_chain

// Messages take 200 ns or more within a cluster, and `slow` or more between two.
pub data ClusteredBoard { wiring: Wiring, count: Int, size: Int, slow: Int, seconds: Int = 10 }

// The clocks are perfect, and each link carries 50 messages a second. `bridge` is given the first
// core of each cluster after the first, and returns the sender and receiver that join it on.
pub fn clustered_run(
  board: ClusteredBoard,
  seed: u64,
  bridge: fn(Int) -> (Int, Int),
) -> List<TrueTrace> {
  var rng = random.new(seed), links = List<(Int, Int, Int)>()
  cores = board.count * board.size
  for core in 0..cores {
    first = core - core % board.size
    next = first + (core + 1) % board.size
    match board.wiring {
      :ring => if next != core { links.push((core, next, 200)) }
      :two_way_chain => if next > core { links.extend([(core, next, 200), (next, core, 200)]) }
    }

    if core == first and core > 0 {
      (sender, receiver) = bridge(core)
      links.push((sender, receiver, board.slow))
    }
  }

  messages = links.flat_map(((sender, receiver, least)) => {
    regular_messages(sender, receiver, 50 * board.seconds, billion / 50, least, edit rng)
  })

  run_of(List.filled(cores, perfect_clock), messages)
}

// For 10 s, each core writes to the next, and to a few of the seven after that. Each link is busy
// for only part of the time. The clocks are steady, and within 1 ms and 50 ppm of the truth.
pub fn cascading_run(cores: Int, seed: u64) -> List<TrueTrace> {
  var rng = random.new(seed), messages = List<Message>()
  for sender in 0..cores {
    for receiver in sender + 1..min(sender + 9, cores) {
      if receiver > sender + 1 and rng.below(10) >= 3 { continue }
      (start, end) = (rng.below(10 * billion), rng.below(10 * billion))
      for _ in 0..50 {
        sent = rng.between(min(start, end), max(start, end))
        messages.push(Message { sender, receiver, sent, latency: 1000 })
      }
    }
  }

  clocks = List.filled_by(cores, _ => TrueClock {
    ..perfect_clock,
    head_start: rng.below(1_000_000),
    parts_per_billion: rng.between(-50_000, 50_000),
  })

  run_of(clocks, messages)
}

// The same run, on clocks whose rates change by up to 400 ppm. Returns it with a --steady-for and a
// --wander that only just hold. Each clock has a slow sine or a quick one.
pub fn sway(run: [TrueTrace], seed: u64) -> (List<TrueTrace>, Int, Int) {
  var rng = random.new(seed)
  end = run.filter_map(trace => trace.true_times.last()).max() else 0
  steady_for = max(end / (1 + rng.below(1 << rng.below(9))), 1_000_000)
  wander = 1 + rng.below(1 + (steady_for >> (13 + rng.below(12))))
  swayed = run.map(trace => {
    period = F64(steady_for) * [0.3, 1.0, 4.0, 10.0, 50.0][rng.below(5)]
    turn = tau * F64(steady_for) / period
    amplitude = min(F64(wander) * max(16.0 / (turn * turn), 1.0), 400e-6 * period / tau)
    trace.on_clock(TrueClock {
      ..trace.clock,
      sways: [Sine { amplitude, period, phase: tau * rng.float() }],
    })
  })

  (swayed, steady_for, wander)
}

fn TrueTrace.on_clock(self, take clock: TrueClock) -> TrueTrace {
  var trace = TrueTrace { core: @core, clock }
  for i, Row { kind, peer, value, .. } in @rows { trace.record(@true_times[i], kind, peer, value) }
  trace
}

fn random_clock(max_drift: Int, edit rng: Rng) -> TrueClock {
  TrueClock {
    hertz: rates[rng.below(rates.size)],
    head_start: rng.below(1 << rng.below(50)),
    parts_per_billion: [0, 1000 * max_drift, rng.below(1 + 1000 * max_drift)][rng.below(3)],
  }
}

// Most of a ring, and some links across it. One in four is slow enough to back up.
fn random_wires(cores: Int, long_wait: Int, edit rng: Rng) -> List<Wire> {
  var ends = Set<(Int, Int)>()
  for core in 0..cores {
    if rng.below(4 * cores) > 0 { ends.add((core, (core + 1) % cores)) }
  }

  for _ in 0..1 + rng.below(2 * cores) { ends.add((rng.below(cores), rng.below(cores))) }
  ends.keys().map(((sender, receiver)) => Wire {
    sender,
    receiver,
    latency: [0, 0, rng.below(1000), long_wait][rng.below(4)],
    next_number: rng.below(2) * rng.below(1 << 61),
    mail: Deque(),
  })
}
