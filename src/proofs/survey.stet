// What the survey's loops keep true.
part of survey

// Whether the core will be read again.
spec fn Survey.is_pending(self, core: Size) -> Bool {
  @ready.has(core) or (core < @awaited_links.size and @awaited_links[core] is not none)
}

spec fn Survey.keeps_pending(self, earlier: Survey) -> Bool {
  @awaited_links.size == earlier.awaited_links.size
    and every core in 0..@awaited_links.size { @is_pending(core) or not earlier.is_pending(core) }
}

spec fn Survey.has_counted_since(
  self,
  earlier: Survey,
  core: Size,
  passed: [Event],
  passed_earlier: [Event],
  census: Census,
) -> Bool {
  @traffic.size == census.links.size
    and earlier.traffic.size == census.links.size
    and every index, link in census.links {
      @traffic[index].sender == earlier.traffic[index].sender
        and @traffic[index].receiver == earlier.traffic[index].receiver
        and @traffic[index].messages
          == earlier.traffic[index].messages
            + if link.receiver == core {
              matches_in(passed, index, census) - matches_in(passed_earlier, index, census)
            } else {
              0
            }
    }
}
