// An index by time of the flows that are late. A flow is late if its latest packet is more than a
// margin before that of one that was added earlier, so the index is empty while time goes forward.
import sorted
import ./flow { Flow }

// `latest` is the latest time of any flow that was ever added.
pub type LateFlows { pub readonly latest: Moment, by_time: sorted.SortedMap<(Moment, Int), Flow> }
  claim @by_time.is_valid()
  claim every entry in @by_time.entries() { entry.key == place_of(entry.value) }

// Flows that have the same time are in the order they were last seen.
fn place_of(flow: Flow) -> (Moment, Int) { (flow.last, flow.seen) }

pub spec fn LateFlows.has(self, flow: Flow) -> Bool { @by_time.value_of(place_of(flow)) == flow }

pub fn LateFlows.new() -> LateFlows {
  claim every flow: Flow { not result.has(flow) }

  LateFlows { latest: Moment.epoch(), by_time: sorted.SortedMap.new() }
}

pub fn LateFlows.add_if_late(edit self, flow: Flow, margin: Duration) {
  claim @is_with(old self, flow, margin)

  if @latest - flow.last > margin { _ = @by_time.put(place_of(flow), flow) }
  @latest = max(@latest, flow.last)
}

pub fn LateFlows.remove(edit self, flow: Flow) {
  claim @is_without(old self, flow)

  _ = @by_time.remove(place_of(flow))
}

// The flow whose latest packet is the earliest.
pub fn LateFlows.earliest(self) -> Flow? {
  claim if result is some(flow) { @has(flow) }
  claim every other: Flow {
    if @has(other) { result is some(flow) and flow.last <= other.last }
  }

  @by_time.first()?.value
}

pub spec fn LateFlows.is_with(self, before: LateFlows, flow: Flow, margin: Duration) -> Bool {
  opaque
  @latest == max(before.latest, flow.last)
    and (if before.latest - flow.last > margin { @has(flow) })
    and every other: Flow {
      (if @has(other) { other == flow or before.has(other) })
        and if other.seen != flow.seen and before.has(other) { @has(other) }
    }
}

pub spec fn LateFlows.is_without(self, before: LateFlows, flow: Flow) -> Bool {
  opaque
  @latest == before.latest and every other: Flow {
    @has(other) == (before.has(other) and (other.last != flow.last or other.seen != flow.seen))
  }
}
