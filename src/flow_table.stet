// A table with room for a fixed number of flows, which keeps them in the order they were last seen.
part flow_table_proofs

import lru
import ./flow { Flow, Measure }
import ./header { FlowKey, Time }
import ./late_flows { LateFlows }

pub type Capacity = Int where it >= 1
pub type Timeout = Duration where it >= 0s, "can't be negative"
type Cache = lru.Lru<FlowKey, Flow>

// An Lru can't show its oldest entry without removing it, and the idle timeout has to look at that
// flow for every packet. So the oldest flow is kept beside the Lru, and takes up one of the slots.
pub type FlowTable {
  pub readonly capacity: Capacity,
  pub readonly idle_timeout: Timeout,
  pub readonly oldest: Flow?,
  newer: Cache,
  late: LateFlows,
}
  // The table never holds more flows than its size.
  claim @newer.entries.size + (if @oldest is none { 0 } else { 1 }) <= @capacity
  claim if @oldest is none { @newer.entries.size == 0 }

  // Each flow is under its own key, and no key has two flows.
  claim every entry in @newer.entries {
    entry.value.key == entry.key and @oldest?.key != entry.key and lru.never_expires(entry)
  }

  // The Lru always has room, so it never drops a flow by itself.
  claim lru.is_well_formed(@newer) and lru.is_within_limits(@newer)
  claim @newer.max_entries == @capacity and @newer.max_weight == 0

  // `late` has each flow that is more than the idle timeout earlier than a less recently seen one,
  // and none that has left.
  claim @parts().is_indexed()

  // lru claims nothing about its order, so the table checks it. A flow that the Lru passed over was
  // seen before `oldest`, and can't be updated or removed without a panic. So a mistake never goes
  // away, and a table that ends up empty has had its oldest flow first all along.
  claim every method {
    if @has_oldest_first() { (old self).has_oldest_first() }
  }

spec fn flows_in(cache: Cache) -> [Flow] { cache.entries.map(entry => entry.value) }

// All the flows in the table. Only the first is in order of age.
pub spec fn FlowTable.flows(self) -> [Flow] {
  if @oldest is some(flow) { [flow] + flows_in(@newer) } else { flows_in(@newer) }
}

pub spec fn FlowTable.has_oldest_first(self) -> Bool {
  if @oldest is some(oldest) {
    every flow in @flows() { oldest.seen <= flow.seen }
  }
}

pub spec fn FlowTable.has(self, key: FlowKey) -> Bool {
  any flow in @flows() { flow.key == key }
}

// The flow that has this key, as a list of one or none.
pub spec fn FlowTable.flows_of(self, key: FlowKey) -> [Flow] {
  claim result.size <= 1 and every flow in result { flow.key == key and @flows().has(flow) }

  if @oldest is some(flow) and flow.key == key { return [flow] }
  if lru.value_of(@newer, key) is some(flow) { [flow] } else { [] }
}

pub spec fn FlowTable.total(self, measure: Measure) -> Int {
  @flows().sum(flow => measure.of_flow(flow))
}

// True if this table is `larger` with just `flow` taken out.
pub spec fn FlowTable.is_without(self, larger: FlowTable, flow: Flow) -> Bool {
  @capacity == larger.capacity
    and @idle_timeout == larger.idle_timeout
    and @flows().size == larger.flows().size - 1
    and larger.flows().has(flow)
    and not @has(flow.key)
    and (every kept in @flows() { larger.flows().has(kept) })
    and larger.flows_of(flow.key) == [flow]
    and (every key: FlowKey {
      @flows_of(key) == if key == flow.key { [] } else { larger.flows_of(key) }
    })
    and every measure: Measure {
      @total(measure) == larger.total(measure) - measure.of_flow(flow)
    }
}

pub fn FlowTable.new(capacity: Capacity, idle_timeout: Timeout) -> FlowTable {
  claim result.idle_timeout == idle_timeout
  claim result.capacity == capacity and result.flows().size == 0
  claim every key: FlowKey { result.flows_of(key) == [] }

  newer: Cache = lru.Lru.new(max_entries: capacity, max_weight: 0)
  FlowTable { capacity, idle_timeout, oldest: none, newer, late: LateFlows.new() }
}

pub fn FlowTable.size(self) -> Int {
  claim result == @flows().size and result <= @capacity
  claim if result == 0 {
    every key: FlowKey { @flows_of(key) == [] }
  }

  if @oldest is none { 0 } else { 1 + @newer.size() }
}

// Adds a flow as the newest.
pub fn FlowTable.add(edit self, flow: Flow) {
  proved require @flows().size < @capacity and not @has(flow.key)
  proved require every other in @flows() { other.seen < flow.seen }

  claim (old self).is_without(self, flow)
  claim @flows() == (old self).flows() + [flow]

  if @oldest is none {
    @oldest = flow
  } else {
    _ = @newer.put(flow.key, flow, weight: 0)
    prove flows_in(@newer) == flows_in(old @newer) + [flow]
  }

  @late.add_if_late(flow, @idle_timeout)
  proof index_follows(@parts(), (old self).parts(), old @late, removed: none, added: flow)
}

pub fn FlowTable.remove_oldest(edit self) -> Flow? {
  claim result == old @oldest
  claim if result is some(flow) { @is_without(old self, flow) }
  claim if result is none { identical(self, old self) and @flows().size == 0 }

  flow = try @oldest
  @oldest = @newer.pop_oldest().map(((_, next)) => next)
  prove if @oldest is some(next) { is_short_of(@newer, old @newer, next) } by {
    if @oldest is some(next) { removal_subtracts(@newer, old @newer, next) }
  }

  if @oldest is some(next) and next.seen < flow.seen { out_of_order() }
  @late.remove(flow)
  proof index_follows(@parts(), (old self).parts(), @late, removed: flow, added: none)
  flow
}

pub fn FlowTable.remove(edit self, flow: Flow) {
  proved require @flows().has(flow)

  claim @is_without(old self, flow)

  if @oldest?.key == flow.key {
    _ = @remove_oldest()
  } else {
    if @oldest is some(oldest) and flow.seen < oldest.seen { out_of_order() }
    @newer.remove(flow.key)
    proof removal_subtracts(@newer, old @newer, flow)
    @late.remove(flow)
    proof index_follows(@parts(), (old self).parts(), @late, removed: flow, added: none)
  }
}

// The next flow to end as idle at this time. That's the least recently seen, unless it's later than
// `now`, and so may never go idle. Then it's the earliest of the late flows behind it.
//
// Taking the earliest every time would be simpler. But if some of the traffic came steadily late,
// each packet that's on time would then cut all the flows of that traffic short.
pub fn FlowTable.next_idle(self, now: Time) -> Flow? {
  claim if result is some(flow) { @flows().has(flow) and now - flow.last > @idle_timeout }
  claim if result is none and @oldest is some(oldest) {
    now - oldest.last <= @idle_timeout
      and if oldest.last > now and @has_oldest_first() {
        every flow in @flows() { now - flow.last <= @idle_timeout }
      }
  }

  oldest = try @oldest
  flow = if oldest.last <= now { oldest } else { try @late.earliest() }
  if now - flow.last > @idle_timeout { flow } else { none }
}

// Looks up a flow, which doesn't count as seeing it.
pub fn FlowTable.get(self, key: FlowKey) -> Flow? {
  claim if result is some(flow) { flow.key == key and @flows().has(flow) } else { not @has(key) }
  claim @flows_of(key) == if result is some(flow) { [flow] } else { [] }

  if @oldest?.key == key { @oldest } else { @newer.entries[try @newer.peek_index(key)].value }
}

// Puts `flow` in place of `current`, which has the same key, and makes it the newest.
pub fn FlowTable.update(edit self, current: Flow, flow: Flow) {
  proved require @flows().has(current) and current.key == flow.key
  proved require every other in @flows() { other.seen < flow.seen }

  claim @capacity == old @capacity and @flows().size == (old self).flows().size
  claim @flows().has(flow)
  claim every key: FlowKey {
    @flows_of(key) == if key == flow.key { [flow] } else { (old self).flows_of(key) }
  }

  claim every kept in @flows() {
    kept == flow or (kept.key != flow.key and (old self).flows().has(kept))
  }

  claim every measure: Measure {
    @total(measure) == (old self).total(measure) - measure.of_flow(current) + measure.of_flow(flow)
  }

  if @oldest?.key == flow.key {
    _ = @remove_oldest()
    @add(flow)
  } else {
    if @oldest is some(oldest) and current.seen < oldest.seen { out_of_order() }
    at = @newer.find_index(flow.key) else panic("the flow isn't in the table")
    spec found = @newer
    @newer.value(at) = flow
    proof lru.value_of_after_update(@newer, found, at, flow.key)
    prove flows_in(old @newer)[at] == current
    prove flows_in(@newer) == flows_in(old @newer).with_item_at(at, flow)
    @late.remove(current)
    spec between = @late
    @late.add_if_late(flow, @idle_timeout)
    proof index_follows(@parts(), (old self).parts(), between, removed: current, added: flow)
  }
}

pub fn out_of_order() -> never { panic("a flow was passed over for a more recently seen one") }

// True if each total of `cache` is that of `before`, less what `removed` counted.
spec fn is_short_of(cache: Cache, before: Cache, removed: Flow) -> Bool {
  every measure: Measure {
    flows_in(cache).sum(flow => measure.of_flow(flow))
      == flows_in(before).sum(flow => measure.of_flow(flow)) - measure.of_flow(removed)
  }
}

// Taking a flow out of the Lru moves another into its place, which doesn't affect the totals.
proof fn removal_subtracts(cache: Cache, before: Cache, removed: Flow) {
  require lru.is_well_formed(before), lru.value_of(before, removed.key) == removed
  require lru.has_same_entries_without_key(cache, before, removed.key)

  claim is_short_of(cache, before, removed)

  at = before.entries.find_where(entry => entry.key == removed.key) else 0
  prove flows_in(before)[at] == removed
  prove flows_in(cache) == flows_in(before).swap_removed(at)
  prove is_short_of(cache, before, removed) by {
    prove every measure: Measure {
      flows_in(before).swap_removed(at).sum(flow => measure.of_flow(flow))
        == flows_in(before).sum(flow => measure.of_flow(flow)) - measure.of_flow(removed)
    }
  }
}
