// Runs the program's stages up to some point, for the tests of what comes there.
import ./audit { Entry }
import ./census { Tally }
import ./correction { Correction }
import ./corridor { Line }
import ./fit { Ppm }
import ./mend { Summary }
import ./merge { Merge, Placed }
import ./network { Network }
import ./samples { Row }
import ./steadiness { SteadyFor }
import ./stepper { Step }
import ./survey { BacklogLimit }
import ./tolerance { Tolerance }
import ./trace_file { TraceFile }
import ./window { Capacity }

pub fn tolerance_of(max_drift: Ppm, wander: Int) -> Tolerance {
  Tolerance { max_slope: fit.slope_for_drift(max_drift), wander }
}

// With a `stretch`, each link has a trail.
pub fn surveyed(take traces: List<TraceFile>, stretch: Int? = none) -> (Network, List<Tally>) {
  counted = census.take_census(edit traces)
  traffic = survey.survey_traffic(edit traces, counted, stretch: stretch)
  (Network(traces.size, traffic), counted.tallies)
}

pub data Merged { timeline: List<Placed>, link_count: Size }

// The clocks are left as they are.
pub fn merged(cores: [List<Row>]) -> Merged {
  var traces = samples.open_rows(cores), timeline = List<Placed>()
  counted = census.take_census(edit traces)
  corrections = List.filled(cores.size, Correction.straight(Line {}))
  var merging = Merge.start(edit traces, counted, corrections)
  while merging.next(edit traces) is some(placed) { timeline.push(placed) }
  Merged { timeline, link_count: counted.links.size }
}

pub fn mended(
  take traces: List<TraceFile>,
  capacity: Capacity,
  max_drift: Ppm,
  wander: Int = 0,
  backlog_limit: BacklogLimit = survey.max_backlog_per_link,
  steady_for: SteadyFor? = none,
  step: Step = 1,
) -> (List<Entry>, Summary) {
  plan = mend.make_plan(edit traces, tolerance_of(max_drift, wander), backlog_limit, steady_for)
  var timeline = List<Entry>()
  summary = plan.write_timeline(edit traces, capacity, step, entry => timeline.push(entry))
  (timeline, summary)
}
