// What the survey's loops keep true.
part of survey

// Whether the core will be read again.
spec fn Survey.is_pending(self, core: Size) -> Bool {
  @ready.has(core) or (core < @awaited_links.size and @awaited_links[core] is not none)
}

spec fn Survey.keeps_pending(self, earlier: Survey) -> Bool {
  @awaited_links.size == earlier.awaited_links.size
    and every core in 0..@awaited_links.size { @is_pending(core) or not earlier.is_pending(core) }
}

spec fn Survey.has_counted_since(
  self,
  earlier: Survey,
  core: Size,
  passed: [Event],
  passed_earlier: [Event],
  census: Census,
) -> Bool {
  @traffic.size == census.links.size
    and earlier.traffic.size == census.links.size
    and every index, link in census.links {
      @traffic[index].sender == earlier.traffic[index].sender
        and @traffic[index].receiver == earlier.traffic[index].receiver
        and @traffic[index].messages
          == earlier.traffic[index].messages
            + if link.receiver == core {
              matches_in(passed, index, census) - matches_in(passed_earlier, index, census)
            } else {
              0
            }
    }
}

spec fn Survey.has_highests_of(self, earlier: Survey) -> Bool {
  @backlogs.size == earlier.backlogs.size
    and every index, backlog in @backlogs { backlog.highest == earlier.backlogs[index].highest }
}

// Whether it has seen no send that comes after the standstill.
spec fn Survey.has_sends_within(self, done: [Int], census: Census) -> Bool {
  done.size == census.recorded.size
    and @backlogs.size == census.links.size
    and every index, backlog in @backlogs {
      backlog.highest < 0
        or census.has_sent(index, backlog.highest, done[census.links[index].sender])
    }
}

spec fn Survey.respects_standstills(self, traces: [TraceFile], census: Census) -> Bool {
  every done: List<Int> {
    if census.is_standstill(done) and census.is_replayed_by(traces) {
      are_within(traces, done) and @has_sends_within(done, census)
    }
  }
}

spec fn Survey.keeps_within(
  self,
  earlier: Survey,
  core: Size,
  passed: [Event],
  passed_earlier: [Event],
  census: Census,
) -> Bool {
  every done: List<Int> {
    if census.is_standstill(done)
        and core < done.size
        and passed.is_prefix_of(census.recorded[core])
        and passed_earlier.size <= done[core]
        and earlier.has_sends_within(done, census) {
      passed.size <= done[core] and @has_sends_within(done, census)
    }
  }
}
