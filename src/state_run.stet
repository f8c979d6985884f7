// A run with `--state`, which starts with the flows that are kept there and saves its own.
import cli
import ./meter { Meter }
import ./metering { meter_files }
import ./options { Options, is_asked_for }
import ./outcome { Outcome }
import ./output { print_totals }
import ./state { KeptFlow, State }
import ./state_file { StateFile }
import ./totals { flows_summary }

pub fn run_with_state(options: Options, name: cli.File) -> Outcome {
  // It starts with the flows of the state, and saves just those that are still open, in their
  // order.
  claim before meter_files(_, resumed) {
    last StateFile.load returned loaded
      and if loaded is some(saved) {
        resumed.carried == saved.flows.map(kept => kept.flow())
          and (options.retune or saved.flows.is_empty() or saved.settings == resumed.settings)
      } else {
        resumed.carried == []
      }
  }

  // Only the flows that the table has no slots for are ended before the first packet.
  claim before meter_files(_, resumed) {
    meter.evicts_the_excess(resumed.records, resumed.carried, resumed.flows.capacity)
  }

  claim before StateFile.save(_, saved, _) {
    last meter_files returned metered
      and saved.flows == metered.kept.map(flow => KeptFlow.of(flow))
      and is_asked_for(saved.settings, options)
  }

  // The `carried` line counts the flows that the meter started with, and `kept` those that it left.
  claim before flows_summary(carried, kept) {
    last meter_files returned metered
      and metered.balances(carried.map(flow => flow.flow()))
      and kept == metered.kept.map(flow => KeptFlow.of(flow))
  }

  // It's the loaded state that is judged, by the values that the run would meter by.
  claim before Meter.resume(judged, settings, retune) {
    last StateFile.load returned some(saved)
      and judged == saved
      and is_asked_for(settings, options)
      and retune == options.retune
  }

  file = StateFile.open(name, options.files)
  previous = file.load()
  settings = options.settings(remembered: previous?.settings)
  flow_meter = if previous is some(saved) {
    Meter.resume(saved, settings, options.retune)
  } else {
    Meter.new(settings)
  }

  outcome = meter_files(options, flow_meter)
  next = State { settings, flows: outcome.kept.map(flow => KeptFlow.of(flow)) }
  summary = "{outcome.summary()}\n{flows_summary(previous?.flows else [], next.flows)}"

  // A run whose totals are lost has failed, so they're printed before the state is replaced.
  file.save(next, () => print_totals(summary))
  outcome
}
