import ./flow_table { Capacity }
import ./samples { host, sample_flow }
import ./state { KeptFlow }

// Retunes a state that had these flows in a table of nine slots.
fn resumed(table_size: Capacity, carried: [Flow]) -> Meter {
  saved = State { settings: with_slots(9).settings, flows: carried.map(flow => KeptFlow.of(flow)) }
  Meter.resume(saved, with_slots(table_size).settings, retune: true)
}

test "carried flows keep their slots, their order and their first times" {
  meter = resumed(2, [sample_flow(host(2), 20s, 24s), sample_flow(host(1), 0s, 20s)])
  expect meter.turned_away == []
  expect summarize(meter, [(1, 25s)]) == [(2, 2, :end), (1, 3, :end)]
  expect summarize(meter, [(1, 26s)]) == [(1, 2, :active), (2, 2, :end), (1, 1, :end)]
  expect summarize(meter, [(3, 25s)]) == [(2, 2, :evicted), (1, 2, :end), (3, 1, :end)]
}

test "a carried flow from the future doesn't keep another from going idle" {
  meter = resumed(9, [sample_flow(host(1), 24h, 24h), sample_flow(host(2), 0s, 0s)])
  expect summarize(meter, [(3, 11s)]) == [(2, 2, :idle), (1, 2, :end), (3, 1, :end)]
}

test "the least recently seen of the carried flows are evicted until the rest fit" {
  carried = [
    sample_flow(host(1), 9s, 9s),
    sample_flow(host(2), 0s, 8s),
    sample_flow(host(3), 1s, 1s),
    sample_flow(host(4), 0s, 2s),
  ]
  meter = resumed(2, carried)
  expect meter.turned_away == carried[..2].map(flow => Record { flow, reason: :evicted })
  expect summarize(meter, []) == [(3, 2, :end), (4, 2, :end)]
  expect summarize(meter, [(1, 9s)]) == [(3, 2, :evicted), (4, 2, :end), (1, 1, :end)]
}

test "flows that no table could have held aren't carried" {
  expect resumed(1, [sample_flow(host(1), 0s, 25s)]) succeeds

  (too_long, other) = (sample_flow(host(1), 0s, 25s + 1us), sample_flow(host(2), 0s, 0s))
  expect resumed(1, [too_long]) fails :damaged
  expect resumed(1, [too_long, other]) fails :damaged

  // Both, one or neither of the two with the same key would be evicted.
  twins = [sample_flow(host(1), 0s, 0s), sample_flow(host(1), 1s, 1s), other]
  expect resumed(each(1, 2, 3), twins) fails :damaged
}
