// How the claims of each pass fit together.
part of mend

proof fn traffic_shows_exchanges(
  traffic: [survey.Traffic],
  traces: [TraceFile],
  counted: Census,
  core: Size,
) {
  require survey.has_counted(traffic, traces, counted),
    is_read_alike(traces, counted),
    core < traces.size
  claim network.has_exchanged(core, traffic) == has_exchanged(core, counted)

  prove every index, link in counted.links {
    (traffic[index].messages > 0)
      == any event in counted.recorded[link.receiver] { counted.is_matched(index, event) }
  }

  prove every sender in 0..traces.size {
    every receiver in 0..traces.size {
      counted.has_delivery(sender, receiver) == any link in traffic {
        link.messages > 0 and link.sender == sender and link.receiver == receiver
      }
    }
  } by {
    census.matches_are_deliveries(counted, sender, receiver)
  }
}
