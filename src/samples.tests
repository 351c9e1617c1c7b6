// Traces for other tests to read.
import io
import random
import ./counter { Hertz }
import ./events { Core, Kind }
import ./machine { Clock, Design, Happening, Machine }
import ./packed { Encoder, Header }
import ./trace_file { TraceFile }

// An event as its core records it, with its time in ticks.
pub data Row { time: Int, kind: Kind, peer: Core, value: Int }

pub fn mark(time: Int, label: Int) -> Row { Row { time, kind: :mark, peer: 0, value: label } }

pub fn send(time: Int, to: Core, number: Int) -> Row {
  Row { time, kind: :send, peer: to, value: number }
}

pub fn receive(time: Int, from: Core, number: Int) -> Row {
  Row { time, kind: :receive, peer: from, value: number }
}

// A trace with 8-bit stamps.
pub fn trace_of(core: Core, rows: [Row], hertz: Hertz = 1_000_000_000) -> List<u8> {
  var file = List<u8>()
  var encoder = Encoder.start(Header { core, stamp_bits: 8, hertz }, edit file)
  for Row { time, kind, peer, value } in rows { encoder.add(time, kind, peer, value, edit file) }
  encoder.finish(edit file)
  file
}

pub fn open_files(files: [List<u8>]) -> List<TraceFile> {
  var paths = List<Path>()
  for i, file in files {
    io.save("core{i}", file)
    paths.push("core{i}")
  }

  trace_file.open_all(paths)
}

// Saves and opens a trace for each list of rows, as cores 0, 1 and so on.
pub fn open_rows(cores: [List<Row>]) -> List<TraceFile> {
  open_files(List.filled_by(cores.size, core => trace_of(u8(core), cores[core])))
}

// Whether the sender's rows have the send of this message.
pub fn has_send(cores: [List<Row>], sender: Int, receiver: Int, number: Int) -> Bool {
  cores[sender].any(row => row.kind is :send and row.peer == receiver and row.value == number)
}

// A simulated run, with the truth about it.
pub data Board { clocks: List<Clock>, history: List<Happening>, files: List<List<u8>> }

pub fn run_board(design: Design) -> Board {
  var board = Machine(design), files = List.filled(design.cores, List<u8>())
  var encoders =
    List.filled_by(design.cores, i => Encoder.start(board.header(u8(i)), edit files[i]))
  history = List.filled_by(design.events, _ => board.step())
  for next in history {
    encoders[next.core].add(next.ticks, next.kind, next.peer, next.value, edit files[next.core])
  }

  for core, encoder in encoders { encoder.finish(edit files[core]) }
  Board { clocks: board.clocks, history, files }
}

pub fn Board.open(self) -> List<TraceFile> { open_files(@files) }

// What one core does next in a made-up run on three cores, whose clocks jump ahead by any amount.
pub type Act = mark | send | send_and_lose | receive | relay
pub type Who = Int where 0 <= it <= 2
pub data Action { act: Act, core: Who, peer: Who, gap: u16 }

pub data CoreRow { core: Who, row: Row }

data Letter { sender: Who, receiver: Who, number: Int }

// Returns each core's row, in an order in which they could have happened. Core 1's trace misses the
// first `late` of them, and core 2's the last `early`.
pub fn act_out(actions: [Action], late: Who = 0, early: Who = 0) -> List<CoreRow> {
  var history = List<CoreRow>(), times = [0; 3], counts = [[0; 3]; 3]
  var mail = List<Letter>()
  for Action { act, core, peer, gap } in actions {
    times[core] += gap
    if act is :mark { history.push(CoreRow { core, row: mark(times[core], gap) }) }
    if act is :receive | :relay and mail.find_where(letter => letter.receiver == core) is some(at) {
      Letter { sender, number, .. } = mail.remove(at)
      history.push(CoreRow { core, row: receive(times[core], u8(sender), number) })
    }

    if act is :send | :send_and_lose | :relay {
      history.push(CoreRow { core, row: send(times[core], u8(peer), counts[core][peer]) })
      if act is not :send_and_lose {
        mail.push(Letter { sender: core, receiver: peer, number: counts[core][peer] })
      }

      counts[core][peer] += 1
    }
  }

  for _ in 0..late {
    if history.find_where(entry => entry.core == 1) is some(at) { history.remove(at) }
  }

  for _ in 0..early {
    if history.find_last_where(entry => entry.core == 2) is some(at) { history.remove(at) }
  }

  history
}

// Generated lists are too short for messages to pile up, so a seed adds more actions.
pub fn busy_actions(first: [Action], seed: u64) -> List<Action> {
  var rng = random.new(seed)
  first + List.filled_by(rng.below(80), _ => Action {
    act: Act.all[rng.below(Act.all.size)],
    core: rng.below(3),
    peer: rng.below(3),
    gap: u16(rng.below(1 << rng.below(14))),
  })
}

pub fn rows_by_core(history: [CoreRow]) -> List<List<Row>> {
  List.filled_by(3, core => history.filter(entry => entry.core == core).map(entry => entry.row))
}
