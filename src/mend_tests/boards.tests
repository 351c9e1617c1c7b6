// Boards for the tests in this folder, and the sizes that they draw.
import random
import ../samples { Row, receive, send }
import ../true_runs { TrueClock, TrueTrace }

pub type CoreCount = Int where 1 <= it <= 7
pub type FewCores = Int where 1 <= it <= 12
pub type ShortBacklog = Int where 2 <= it <= 9

// Core 1's clock is off by this many ppm, and the others' are exact.
pub fn empty_run(cores: Int, drift: Int) -> List<TrueTrace> {
  List.filled_by(cores, core => {
    parts_per_billion = if core == 1 { 1000 * drift } else { 0 }
    clock = TrueClock { hertz: 1_000_000_000, head_start: 5000 * core, parts_per_billion }
    TrueTrace { core: u8(core), clock }
  })
}

// Traces that no board need have made. Each core's sends, receives and times are drawn by
// themselves, so only their numbering is sure to be right.
pub fn arbitrary_rows(cores: Int, seed: u64) -> List<List<Row>> {
  var rng = random.new(seed)
  List.filled_by(cores, _ => {
    var next_numbers = List.filled_by(2 * cores, _ => rng.below(2)), time = 0
    List.filled_by(rng.below(12), _ => {
      time = min(time + rng.below(2) * rng.below(1 << [49, rng.below(50)][rng.below(2)]), 1 << 50)
      (peer, is_receive) = (rng.below(cores), rng.below(2) == 0)
      edit number = next_numbers[2 * peer + Int(is_receive)]
      number += if is_receive { 1 + rng.below(2) } else { 1 }
      if is_receive { receive(time, u8(peer), number) } else { send(time, u8(peer), number) }
    })
  })
}

// Each core writes to the next few, and sometimes to the last few. Its clock jumps at random, by up
// to 2^bits ns in all.
pub fn wild_rows(cores: Int, bits: Int, seed: u64) -> List<List<Row>> {
  var rng = random.new(seed), rows = List.filled(cores, List<Row>())
  (forward, back_percent) = ([1, -1][rng.below(2)], rng.below(2) * rng.below(30))
  for _ in 0..8 * cores {
    sender = rng.below(cores)
    direction = if rng.below(100) < back_percent { -forward } else { forward }
    receiver = sender + direction * (1 + rng.below(3))
    if not (0 <= receiver < cores) { continue }
    number = rows[sender].count(row => row.kind is :send and row.peer == receiver)
    rows[sender].push(send(0, u8(receiver), number))
    rows[receiver].push(receive(0, u8(sender), number))
  }

  for edit own in rows {
    for i, time in List.filled_by(own.size, _ => rng.below(1 << bits)).sorted() {
      own[i].time = time
    }
  }

  rows
}
