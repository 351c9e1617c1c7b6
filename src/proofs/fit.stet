// What the fit's loops keep true.
part of fit

// Only cores that exchanged messages have been given a line, and those cores have a standing.
spec fn Fitter.is_settled(self) -> Bool {
  @lines.size == @network.outgoing.size
    and @standings.size == @lines.size
    and every core, line in @lines {
      (line is none) == (@standings[core] is :unaligned)
        and (line is none or not @network.is_isolated(core))
    }
}

spec fn Fitter.keeps_lines_of(self, earlier: Fitter) -> Bool {
  identical(@network, earlier.network)
    and @lines.size == earlier.lines.size
    and every core, line in earlier.lines { line is none or @lines[core] is not none }
}
