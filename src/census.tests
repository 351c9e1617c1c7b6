import system { FakeDisk }
import ./samples { open_files, open_rows, receive, send, trace_of }

with Fs, Disk, FileInfo, FileControl = FakeDisk.new()

fn message(kind: Kind, peer: Core, value: Value) -> Event { Event { time: 0, value, kind, peer } }

test "a link needs both of its ends" {
  var traces = open_files([
    trace_of(255, [receive(5, 3, 9), receive(6, 3, 11), receive(7, 4, 0)]),
    trace_of(3, [send(1, 255, 10), send(2, 255, 11), send(300, 255, 12), send(301, 4, 0)]),
  ])
  census = take_census(edit traces)
  expect census.tallies == [
    Tally { core: 3, resolution: 2, events: 4, sends: 4, first_time: 1, last_time: 301 },
    Tally { core: 255, resolution: 2, events: 3, receives: 3, first_time: 5, last_time: 7 },
  ]

  sent = Numbers { first: 10, last: 12 }
  received = Numbers { first: 9, last: 11, skipped: 1 }
  expect census.links == [Link { sender: 0, receiver: 1, sent, received }]
  expect census.link_of(0, message(:send, 255, 11)) == 0
  expect census.link_of(0, message(:send, 255, 12)) is none
  expect census.link_of(0, message(:send, 4, 0)) is none
  expect census.link_of(1, message(:receive, 3, 9)) is none
  expect census.link_of(1, message(:receive, 3, 11)) == 0
}

test "a send can't skip or repeat a number" {
  var traces = open_rows([[send(0, 1, 5), send(1, 2, 0), send(2, 1, each(4, 5, 7))]])
  expect take_census(edit traces) fails Misnumbered { index: 2, kind: :send, previous: 5, .. }
}

test "a message can't arrive twice, or after a later one" {
  var traces = open_rows([[receive(0, 1, 2), receive(1, 1, 5), receive(2, 1, each(4, 5))]])
  expect take_census(edit traces) fails Misnumbered { index: 2, kind: :receive, previous: 5, .. }
}

test "every core may have a link to every core, itself included" {
  rows =
    List.filled_by(512, i => if i < 256 { send(0, u8(i), 0) } else { receive(0, u8(i - 256), 0) })
  var traces = open_rows(List.filled(256, rows))
  census = take_census(edit traces)
  expect census.links.size == 65_536
  expect census.link_of(255, message(:receive, 255, 0)) == 65_535
}
