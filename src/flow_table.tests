import ./samples { sample_key, sample_packet }

type FewPorts = u16 where it < 6
type SmallCapacity = Int where 1 <= it <= 5
type Step = add(FewPorts, u32) | remove(FewPorts) | remove_oldest

test "the table acts like a list in order of age" (capacity: SmallCapacity, steps: List<Step>) {
  var flows = FlowTable.new(capacity), list = List<Flow>()
  for step in steps {
    match step {
      :add(source_port, length) => {
        flow = Flow.of(sample_packet(source_port, 0s, length))
        if list.size < capacity and list.all(other => other.key != flow.key) {
          flows.add(flow)
          list.push(flow)
        }
      }
      :remove(source_port) => {
        key = sample_key(source_port)
        expect flows.remove(key) == list.filter(flow => flow.key == key).first()
        list.retain(flow => flow.key != key)
      }
      :remove_oldest => {
        expect flows.remove_oldest() == list.first()
        if not list.is_empty() { _ = list.remove(0) }
      }
    }

    expect flows.size() == list.size and flows.oldest == list.first()
  }
}
