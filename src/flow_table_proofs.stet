// Why a table's index of late flows keeps up with it.
part of flow_table

// A table's fields without its claims, which don't hold in the middle of a method.
spec data Parts { oldest: Flow?, newer: Cache, late: LateFlows, idle_timeout: Timeout }

spec fn FlowTable.parts(self) -> Parts {
  Parts { oldest: @oldest, newer: @newer, late: @late, idle_timeout: @idle_timeout }
}

spec fn Parts.holds(self, flow: Flow) -> Bool {
  @oldest == flow or lru.value_of(@newer, flow.key) == flow
}

// True if `late` has nothing but flows of the table, and has each one that is more than the idle
// timeout earlier than a less recently seen one.
spec fn Parts.is_indexed(self) -> Bool {
  opaque
  every flow: Flow {
    if @holds(flow) {
      flow.last <= @late.latest and @is_indexed_if_late(flow)
    } else {
      not @late.has(flow)
    }
  }
}

spec fn Parts.is_indexed_if_late(self, flow: Flow) -> Bool {
  every other: Flow {
    if @holds(other) and other != flow {
      other.seen != flow.seen
        and if other.seen < flow.seen and other.last - flow.last > @idle_timeout { @late.has(flow) }
    }
  }
}

// True if the table has the flows of `before`, less `removed` and with `added`.
spec fn Parts.differs_by(self, before: Parts, removed: Flow?, added: Flow?) -> Bool {
  opaque
  @idle_timeout == before.idle_timeout and every flow: Flow {
    @holds(flow) == (added == flow or (before.holds(flow) and removed != flow))
  }
}

// The index is still right after it has had the same removal and addition as the table. `between`
// is the index after the removal.
proof fn index_follows(
  after: Parts,
  before: Parts,
  between: LateFlows,
  removed: Flow?,
  added: Flow?,
) {
  require before.is_indexed(), after.differs_by(before, removed, added)
  require if removed is some(flow) {
    before.holds(flow) and between.is_without(before.late, flow)
  } else {
    identical(between, before.late)
  }

  require if added is some(flow) {
    after.late.is_with(between, flow, after.idle_timeout) and every other: Flow {
      if before.holds(other) { other.seen < flow.seen }
    }
  } else {
    identical(after.late, between)
  }

  claim after.is_indexed()
}
