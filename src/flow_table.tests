import ./samples { host, sample_packet }

type FewHosts = u8 where it < 6
type SmallCapacity = Int where 1 <= it <= 5
type Step = see(FewHosts, u32) | remove_oldest

test "the table acts like a list in order of age" (capacity: SmallCapacity, steps: List<Step>) {
  var flows = FlowTable.new(capacity, idle_timeout: 15s), list = List<Flow>()
  for seen, step in steps {
    match step {
      :see(sender, length) => {
        flow = Flow.of(sample_packet(host(sender), 0s, length), seen)
        current = flows.get(flow.key)
        expect current == list.filter(other => other.key == flow.key).first()
        list.retain(other => other.key != flow.key)
        if list.size < capacity {
          if current is some(open) { flows.update(open, flow) } else { flows.add(flow) }
          list.push(flow)
        }
      }
      :remove_oldest => {
        expect flows.remove_oldest() == list.first()
        if not list.is_empty() { _ = list.remove(0) }
      }
    }

    expect flows.size() == list.size and flows.oldest == list.first()
  }
}
