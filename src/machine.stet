// A simulated board, whose cores pass messages and stamp them with imperfect clocks.
import cli
import random { Rng }
import ./counter { Hertz, StampBits, Ticks }
import ./events { Core, Kind }
import ./packed { Header }

const billion = 1_000_000_000
const clock_rates: [Hertz] = [1_000_000_000, 100_000_000, 400_000_000, 24_000_000, 1_200_000_000]
const mean_gap = 2000  // nanoseconds between one core's events
const min_latency = 200
const events_per_pause = 5000
const longest_pause = 5_000_000

// In a mesh any core writes to any other. In a ring each writes only to the next, and a pipeline is
// a ring whose last core writes to nobody.
pub type Shape = mesh | ring | pipeline

type CoreCount = Int where 1 <= it <= 256
type EventCount = Int where 0 <= it <= 10_000_000_000
type Drift = Int where 0 <= it <= 100_000
type Wander = Int where 0 <= it <= billion
type Percent = Int where 0 <= it <= 100

pub data Design {
  cores: CoreCount = 4,
  events: EventCount = 100_000,  // how many in all
  shape: Shape = :mesh,          // who writes to whom
  silent: u8 = 0,                // how many of the cores exchange no messages
  bits: StampBits = 16,          // the width of a timestamp
  drift: Drift = 100,            // how far a clock's rate may be off, in parts per million
  wander: Wander = 0,            // how far a clock strays from a steady rate, in nanoseconds
  loss: Percent = 0,             // the percentage of messages that never arrive
  seed: u64 = 1,
} where silent <= cores, "--silent is above --cores"

Design is cli.Cli { shape as "--shape" }

pub type Clock {
  pub readonly hertz: Hertz,
  pub readonly parts_per_billion: Int,
  head_start: Int,
  wander: Wander,
  swing_time: Int,
}

fn Clock.new(design: Design, core: Int, edit rng: Rng) -> Clock {
  Clock {
    hertz: clock_rates[core % clock_rates.size],
    parts_per_billion: rng.between(-1000 * design.drift, 1000 * design.drift),
    head_start: design.wander + rng.below(1_000_000),
    wander: design.wander,
    swing_time: 1 + design.wander * rng.between(4000, 20_000),
  }
}

// What the clock shows at a true time, in nanoseconds. It wanders in a triangle wave, as if it were
// warmed and cooled by turns, and too gently ever to run backward.
pub fn Clock.reading(self, true_time: Int) -> Int {
  phase = true_time % (2 * @swing_time)
  stray = i128((phase - @swing_time).abs()) * 2 * @wander * billion / @swing_time
  gain = i128(true_time) * @parts_per_billion
  @head_start + true_time - @wander + Int((gain + stray).floor_div(billion))
}

fn Clock.ticks(self, true_time: Int) -> Ticks { Int(i128(@reading(true_time)) * @hertz / billion) }

pub data Happening { core: Core, true_time: Int, ticks: Ticks, kind: Kind, peer: Core, value: Int }

data Letter { sender: Core, number: Int, due: Int }

pub type Machine {
  pub readonly clocks: List<Clock>,
  design: Design,
  rng: Rng,
  inboxes: List<Deque<Letter>>,
  sent_counts: List<List<Int>>,
  now: Int = 0,
}

pub fn Machine.new(design: Design) -> Machine {
  var rng = random.new(design.seed)
  clocks = List.filled_by(design.cores, core => Clock(design, core, edit rng))
  Machine {
    clocks,
    design,
    rng,
    inboxes: List.filled(design.cores, Deque<Letter>()),
    sent_counts: List.filled(design.cores, List.filled(design.cores, 0)),
  }
}

pub fn Machine.header(self, core: Core) -> Header {
  Header { core, stamp_bits: @design.bits, hertz: @clocks[core].hertz }
}

// Runs until the next event. Now and then the whole board pauses, for many turns of a short stamp.
pub fn Machine.step(edit self) -> Happening {
  @now += 1 + @rng.below(2 * mean_gap / @design.cores)
  if @rng.below(events_per_pause) == 0 { @now += @rng.below(longest_pause) }

  core = u8(@rng.below(@design.cores))
  (kind, peer, value) = @act(core)
  Happening { core, true_time: @now, ticks: @clocks[core].ticks(@now), kind, peer, value }
}

fn Machine.act(edit self, core: Core) -> (Kind, Core, Int) {
  if @inboxes[core].first() is some(letter) and letter.due <= @now {
    @inboxes[core].pop_front()
    return (:receive, letter.sender, letter.number)
  }

  if @rng.below(2) == 0 and @choose_peer(core) is some(peer) {
    number = @sent_counts[core][peer]
    @sent_counts[core][peer] += 1
    if @rng.below(100) >= @design.loss {
      @inboxes[peer].push_back(Letter { sender: core, number, due: @now + min_latency })
    }

    return (:send, peer, number)
  }

  (:mark, 0, @rng.below(100))
}

// The silent cores are the last ones.
fn Machine.choose_peer(edit self, core: Int) -> Core? {
  talkers = @design.cores - @design.silent
  if core >= talkers or talkers < 2 { return none }
  match @design.shape {
    :mesh => u8((core + 1 + @rng.below(talkers - 1)) % talkers)
    :ring => u8((core + 1) % talkers)
    :pipeline => if core + 1 < talkers { u8(core + 1) } else { none }
  }
}
