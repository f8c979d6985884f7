// How a meter starts from a saved state, and whether it may.
part of meter

import ./state { State }
import ./state_error { Problem }

// Starts with the flows of `saved`, or fails with the reason that a run with these settings can't
// use them. With `retune`, they may have been kept with other settings. If there are more than the
// table holds, the least recently seen are evicted, and their records are in `turned_away`.
pub fn Meter.resume(saved: State, settings: Settings, retune: Bool) -> Meter {
  claim if succeeds {
    result.settings == settings
      and result.carried == saved.flows.map(kept => kept.flow())
      and result.packets == []
      and result.records == result.turned_away
      and evicts_the_excess(result.turned_away, result.carried, settings.table_size)
      and (retune or saved.flows.is_empty() or saved.settings == settings)
  }

  // A retuned run is refused for its values only if they would make a record too long.
  claim if retune { never fails Problem.other_settings(_, _) }
  claim if fails Problem.flow_too_long(span) {
    span > settings.timeouts.active
      and (any flow in saved.flows { flow.last - flow.first == span })
      and every flow in saved.flows { flow.last - flow.first <= span }
  }

  // A state is damaged only if no table with its own settings could have held its flows.
  claim if fails Problem.damaged {
    saved.flows.size > saved.settings.table_size or any at in 0..saved.flows.size {
      not lasts_at_most(saved.flows[at].flow(), saved.settings.timeouts.active)
        or any earlier in saved.flows[..at] { earlier.key == saved.flows[at].key }
    }
  }

  if not retune and not saved.flows.is_empty() and saved.settings != settings {
    fail Problem.other_settings(saved.settings, settings)
  }

  span = saved.longest_span()
  if saved.flows.size > saved.settings.table_size or span > saved.settings.timeouts.active {
    fail Problem.damaged
  }

  // A kept flow can't be split, and no record may span longer than the active timeout.
  if span > settings.timeouts.active { fail Problem.flow_too_long(span) }

  excess = saved.flows.size - settings.table_size
  var meter = Meter.new(settings), evicted_keys = Set<FlowKey>()
  for at, kept in saved.flows {
    invariant meter.settings == settings and meter.packets == []
    invariant meter.carried == saved.flows[..at].map(earlier => earlier.flow())
    invariant meter.records == meter.turned_away and meter.records.size == min(at, max(excess, 0))
    invariant meter.flows.flows().size == at - meter.records.size
    invariant every index in 0..meter.records.size {
      meter.records[index] == Record { flow: saved.flows[index].flow(), reason: :evicted }
    }

    invariant every key: FlowKey {
      evicted_keys.has(key) == (flows_of(meter.records, key) != [])
    }

    // A repeated key is looked for here, since an earlier pass would have to hash every key again.
    if meter.flows.get(kept.key) is not none or evicted_keys.has(kept.key) { fail Problem.damaged }
    if at < excess { evicted_keys.add(kept.key) }
    meter.carry(kept.flow(), has_slot: at >= excess)
  }

  meter
}

// Takes in one carried flow. If it has no slot, it's evicted without ever being in the table.
fn Meter.carry(edit self, flow: Flow, has_slot: Bool) {
  proved require @can_start_with(flow) and @records == @turned_away
  proved require if has_slot { @flows.flows().size < @flows.capacity }

  claim @carried == old @carried + [flow] and @packets == [] and @settings == old @settings
  claim @records == @turned_away
  claim if has_slot {
    @records == old @records and @flows.flows().size == (old @flows).flows().size + 1
  } else {
    @records == old @records + [Record { flow, reason: :evicted }] and identical(@flows, old @flows)
  }

  if has_slot {
    @flows.add(Flow { ..flow, seen: @sighting_count })
  } else {
    record = Record { flow, reason: :evicted }
    @turned_away.push(record)
    @records = proof_only(@records + [record])
  }

  @sighting_count += 1
  @sightings = proof_only(@sightings + [sighting_of(flow)])
  @carried = proof_only(@carried + [flow])
}
