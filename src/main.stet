// flowmeter FILE
//
// Reads packet headers, writes flow records to standard output and the totals to standard error.
import cli
import io
import system
import ./flow_table { Capacity }
import ./header
import ./meter { Meter, Record, Timeout, Timeouts }
import ./report { Totals }

const exit_rejected_headers: u8 = 1
const exit_io_error: u8 = 2

// Builds flow records from a file of packet headers, or from standard input if FILE is -.
data Options {
  file: cli.FileOrDash,
  table_size: Capacity = 65_536,  // hold at most N flows at once
  idle_timeout: Timeout = 15s,    // end a flow that has no packets for longer than this
  active_timeout: Timeout = 30m,  // let no record span longer than this
}

Options is cli.Cli { file as "FILE" }

// Nothing writes to the input. That would make `io.holds` false, and the claims that use it empty.
claim never uses files except [files.read]

// Every packet goes to a meter that has the table size and the timeouts of the command line.
claim before Meter.count(counting, _) {
  last cli.read<Options>(_, _, _, _, _) returned options and follows(counting, options)
}

spec fn follows(flow_meter: Meter, options: Options) -> Bool {
  flow_meter.flows.capacity == options.table_size
    and flow_meter.timeouts.idle == options.idle_timeout
    and flow_meter.timeouts.active == options.active_timeout
}

fn write_records(records: [Record], edit totals: Totals, write: fn([u8]) fails io.Error) {
  claim totals.in_file == old totals.in_file
  claim if succeeds {
    totals.in_records.bytes == old totals.in_records.bytes + meter.total(records, :bytes(none))
      and totals.in_records.packets
        == old totals.in_records.packets + meter.total(records, :packets(none))
  }

  for record in records {
    write(report.record_line(record))
    totals.add_record(record)
  }
}

// Meters all of the input. It holds only the table in memory, so the input can be any size.
fn meter_input(edit input: io.Reader, options: Options, write: fn([u8]) fails io.Error) -> Totals {
  proved require input.position() == 0 and input.end == system.no_limit

  // Each header of the input is counted once, as a packet or as rejected.
  claim every file: List<u8> {
    if succeeds and io.holds(input.name, file) { result.describes(file) }
  }

  // The records add up to the file.
  claim if succeeds { result.in_records == result.in_file }

  // The table never holds more flows than the user allowed.
  claim every Meter.count(counted, _) returned _ {
    counted.flows.flows().size <= options.table_size
  }

  // No record that is written spans longer than the user's active timeout.
  claim before report.record_line(record) {
    meter.lasts_at_most(record.flow, options.active_timeout)
  }

  timeouts = Timeouts { idle: options.idle_timeout, active: options.active_timeout }
  var flow_meter = Meter.new(options.table_size, timeouts), totals = Totals {}
  write(report.column_names)
  while input.fill(header.size) > 0 {
    invariant follows(flow_meter, options)
    invariant input.name == old input.name and input.end == system.no_limit
    invariant every file: List<u8> {
      if io.holds(input.name, file) {
        is_between_headers(input.position(), file) and totals.describes(file[..input.position()])
      }
    }

    invariant totals.in_file.bytes == totals.in_records.bytes + flow_meter.flows.total(:bytes(none))
    invariant totals.in_file.packets
      == totals.in_records.packets + flow_meter.flows.total(:packets(none))

    packet = read_header(edit input) else {
      totals.rejected_headers += 1
      continue
    }

    totals.add_packet(packet)
    write_records(flow_meter.count(packet), edit totals, write)
  }

  write_records(flow_meter.flush(), edit totals, write)
  totals
}

spec fn is_between_headers(position: Int, file: [u8]) -> Bool {
  position == file.size or (0 <= position < file.size and position % header.size == 0)
}

// Takes the next header from the input's buffer. If it's rejected, says why and returns none.
// Headers have a fixed size, so the next one can still be read.
fn read_header(edit input: io.Reader) -> header.Header? {
  spec piece = (old input).buffered().first_items(header.size)
  claim input.position() == (old input).position() + piece.size
  claim (result is not none) == header.is_valid(piece)
  claim if result is some(packet) { packet == header.decode(piece) }

  offset = input.position()
  bytes = input.buffered().first_items(header.size)
  packet: header.Header? = header.decode(bytes) catch rejection {
    io.print_error("flowmeter: rejected the header at byte {offset}: {rejection.message}")
    none
  }

  input.skip(bytes.size)
  packet
}

fn run(options: Options) -> Totals {
  var input = io.reader_or_stdin(options.file.path()), totals = Totals {}
  io.with_stdout(write => { totals = meter_input(edit input, options, write) })
  totals
}

fn main() -> u8 {
  options = cli.read<Options>("flowmeter") catch e { return cli.report(e) }
  totals = run(options) catch e { return io.report(exit_io_error, "flowmeter: {e}") }
  io.print_error(totals.summary())
  if totals.rejected_headers > 0 { exit_rejected_headers } else { 0 }
}
