// Two slow meters, which the command is compared with. They share no code with the real one.
import ./samples { host, record_of }

pub data Sent { second: Int, sender: u8, length: u32 }

// A slow meter that follows the spec's words, for packets in order of time. A flow is the list of
// its packets, and the table is a list with the least recently seen flow first.
pub fn model_lines(packets: [Sent], slots: Int, idle: Int, active: Int) -> List<Text> {
  var open = List<List<Sent>>(), lines = List<Text>()
  for packet in packets {
    for flow in open.filter(flow => packet.second - flow[flow.size - 1].second > idle) {
      lines.push(model_line(flow, "idle"))
      open.retain(other => other != flow)
    }

    var own = List<Sent>()
    if open.find_where(flow => flow[0].sender == packet.sender) is some(at) {
      own = open.remove(at)
      if packet.second - own[0].second > active {
        lines.push(model_line(own, "active"))
        own.clear()
      }
    }

    if open.size == slots { lines.push(model_line(open.remove(0), "evicted")) }
    open.push(own + [packet])
  }

  lines + open.map(flow => model_line(flow, "end"))
}

// A slow meter that follows the rules in NOTES.md, for packets in any order.
pub fn model_lines_in_any_order(packets: [Sent], slots: Int, idle: Int, active: Int) -> List<Text> {
  var open = List<List<Sent>>()
  lines = model_run(edit open, packets, slots, idle, active)
  lines + open.map(flow => model_line(flow, "end"))
}

// One run of that meter, which starts with the flows in `open` and leaves its own there.
pub fn model_run(
  edit open: List<List<Sent>>,
  packets: [Sent],
  slots: Int,
  idle: Int,
  active: Int,
) -> List<Text> {
  var lines = List<Text>()
  while open.size > slots { lines.push(model_line(open.remove(0), "evicted")) }
  for packet in packets {
    // Idle flows wait if the least recently seen flow is live, but not if it's from the future.
    while open.find_min_by(flow => latest(flow)) is some(quietest) {
      next = if latest(open[0]) > packet.second { quietest } else { 0 }
      if packet.second - latest(open[next]) <= idle { break }
      lines.push(model_line(open.remove(next), "idle"))
    }

    var own = List<Sent>()
    if open.find_where(flow => flow[0].sender == packet.sender) is some(at) {
      own = open.remove(at)
      joined = own + [packet]
      if not (earliest(own) - idle <= packet.second <= latest(own) + idle) {
        lines.push(model_line(own, "idle"))
        own.clear()
      } else if latest(joined) - earliest(joined) > active {
        lines.push(model_line(own, "active"))
        own.clear()
      }
    }

    if open.size == slots { lines.push(model_line(open.remove(0), "evicted")) }
    open.push(own + [packet])
  }

  lines
}

pub fn earliest(flow: [Sent]) -> Int {
  flow.map(packet => packet.second).min() else panic("no packets")
}

pub fn latest(flow: [Sent]) -> Int {
  flow.map(packet => packet.second).max() else panic("no packets")
}

pub fn model_line(flow: [Sent], reason: Str) -> Text {
  counts = "{flow.size},{flow.sum(packet => Int(packet.length))},{reason}"
  record_of(host(flow[0].sender), earliest(flow) * 1s, latest(flow) * 1s, counts)
}
