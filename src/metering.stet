// Passes the files' packets through a meter, and writes the records that it gives back.
part metering_terms

import io
import system
import ./csv
import ./flow { Flow }
import ./header
import ./meter { Meter }
import ./options { Options }
import ./outcome { FileOutcome, Outcome }
import ./output { flush_output, write_column_names, write_records }
import ./reading {
  has_read, is_opened, is_right_for_file, is_right_stop, open_input, read_header, rejected_before,
  report_prefix, report_stop,
}
import ./totals { Totals }

// Meters each file in its turn, and then writes or keeps the flows that are left.
//
// It holds only the table in memory, so the files can be any size.
pub fn meter_files(options: Options, take flow_meter: Meter) -> Outcome {
  proved require flow_meter.packets == [] and flow_meter.records == flow_meter.turned_away
  proved require has_no_end(flow_meter.records)

  spec carried = (old flow_meter).carried
  spec settings = (old flow_meter).settings

  // Nothing writes to the input. That would make `io.holds` false, and the claims that use it
  // empty.
  claim never uses files except [files.read]

  // It prints the column names and a line for each of `result.totals.records`, and nothing else.
  claim if succeeds { io.printed() == csv.output_of(result.totals.records) }

  // Each file is read once, in the order given, and counted up to its stop.
  claim if succeeds {
    result.files.size == options.files.size and has_metered(result.files, options)
  }

  // Each carried flow and each packet is in exactly one printed record or kept flow, and for each
  // key those add up to the same.
  claim if succeeds {
    result.totals.packets == result.files.flat_map(file => file.packets)
      and meter.covers(result.written_or_kept(), carried, result.totals.packets)
      and meter.adds_up(result.written_or_kept(), carried, result.totals.packets)
  }

  claim if succeeds { result.balances(carried) } by { result.agrees(carried) }

  // Flows are kept only for a later run, and then none is written as `end` except at a stop.
  claim if succeeds {
    if options.state is none or options.finish or has_just_stopped() { result.kept == [] }
  }

  claim if succeeds and options.state is not none and not options.finish {
    result.files.any(file => file.stopped_at is not none) or has_no_end(result.totals.records)
  }

  // The table never holds more flows than the user allowed.
  claim has_fit_in(settings.table_size)

  // In a run that finishes, each evicted flow was the least recently seen, and no idle one stayed.
  claim if succeeds { has_ended_the_right_flows() }

  // No record that is written spans longer than the user's active timeout.
  claim before csv.record_line(record) {
    meter.lasts_at_most(record.flow, settings.timeouts.active)
  }

  claim if succeeds {
    every record in result.written_or_kept() {
      meter.lasts_at_most(record.flow, settings.timeouts.active)
    }
  }

  // The table is flushed only after the last file or at a stop, and no flow outlasts a stop.
  claim before Meter.flush(_) {
    meter_input.calls.size == options.files.size or has_just_stopped()
  }

  claim before meter_input(flow_meter: next) {
    if has_just_stopped() { next.flows.flows().size == 0 }
  }

  // It stops at a failure to open, read or write, and doesn't flush the table.
  claim before Meter.flush(_) { io.reader_or_stdin never failed and has_never_failed() }
  claim if succeeds { io.reader_or_stdin never failed and has_never_failed() }

  // A run that finishes has lost no output.
  claim if succeeds {
    after Stdout.write returned _ { Stdout.flush returned :done }
  }

  // The first file is opened before anything is printed, so a run that can't open it prints
  // nothing.
  var next_input = open_input(options.files, 0)
  var totals = Totals.new(), files = List<FileOutcome>()
  write_column_names()
  write_records(flow_meter.turned_away, edit totals)
  while next_input.take() is some(input) {
    invariant is_opened(next_input, options.files, files.size)
    invariant has_metered(files, options) and meter_input.calls.size == files.size
    invariant flow_meter.settings == settings and flow_meter.carried == carried
    invariant totals.packets == flow_meter.packets and totals.records == flow_meter.records
    invariant io.printed() == csv.output_of(totals.records)
    invariant if flow_meter.flows.has_oldest_first() { has_ended_the_right_flows() }
    invariant if has_just_stopped() { flow_meter.flows.flows().size == 0 }
    invariant files.any(earlier => earlier.stopped_at is not none) or has_no_end(totals.records)
    invariant has_fit_in(settings.table_size)

    prefix = report_prefix(options.files, files.size)
    metered = meter_input(input, prefix, options, edit flow_meter, edit totals)
    if metered.stopped_at is not none { write_records(flow_meter.flush(), edit totals) }
    files.push(metered)
    next_input = open_input(options.files, files.size)
  }

  // The table is flushed even if its flows are to be kept. Emptying it is the only way to get them
  // in their order, and it also completes the table's check of that order.
  open = flow_meter.flush()
  var kept = List<Flow>()
  if options.state is none or options.finish {
    write_records(open, edit totals)
  } else {
    kept = open.map(record => record.flow)
  }

  flush_output()
  Outcome { totals, files, kept }
}

// Meters one file, to its end or until two headers in a row are rejected. That's the sign that
// bytes were lost, and nothing in a file says where its headers begin again. With `keep_going`, it
// always reads to the end. Its reports begin with `prefix`.
//
// It takes the input so as to close it. The writer of a stopped pipe may be waiting for that before
// it goes on to the next FILE.
fn meter_input(
  take input: io.Reader,
  prefix: Str,
  options: Options,
  edit flow_meter: Meter,
  edit totals: Totals,
) -> FileOutcome {
  proved require input.position() == 0 and input.end == system.no_limit
  proved require totals.packets == flow_meter.packets and totals.records == flow_meter.records

  spec settings = (old flow_meter).settings

  claim flow_meter.settings == settings and flow_meter.carried == old flow_meter.carried
  claim has_fit_in(settings.table_size)
  claim if has_no_end(old totals.records) { has_no_end(totals.records) }

  // It prints a line for each record that it adds, and nothing else.
  claim if succeeds { has_printed(old totals.records, totals.records) }

  // It stops at the first two rejected headers in a row, and only there. Each header up to the stop
  // is counted once, as a packet or as rejected.
  claim if succeeds {
    result.name == old input.name and is_right_for_file(result, options)
  }

  claim if succeeds {
    totals.packets == old totals.packets + result.packets
      and totals.packets == flow_meter.packets
      and totals.records == flow_meter.records
  }

  // After two rejected headers in a row, it doesn't take or wait for any more of the input.
  claim before io.Reader.fill(reader, _) {
    options.keep_going or every file: List<u8> {
      if io.holds(reader.name, file) { header.is_sound_before(file, reader.position()) }
    }
  }

  claim if flow_meter.flows.has_oldest_first() {
    (old flow_meter).flows.has_oldest_first() and has_ended_the_right_flows()
  }

  // It never stops without cause, even in a run that goes on to fail.
  claim before report_stop(_, at) {
    every file: List<u8> {
      if io.holds(old input.name, file) { is_right_stop(file, at, options) }
    }
  }

  // A stop is reported, with its offset. Otherwise it reads to the end, and reports none.
  claim if succeeds {
    if result.stopped_at is some(at) {
      report_stop(offset: at) called
    } else {
      report_stop never called and last io.Reader.fill(_, header.size) returned 0
    }
  }

  claim if succeeds { has_never_failed() }

  var metered = FileOutcome { name: input.name }
  var just_rejected: Int? = none  // The offset of the previous header, if it was rejected.
  while input.fill(header.size) > 0 {
    invariant flow_meter.settings == settings and flow_meter.carried == old flow_meter.carried
    invariant input.name == old input.name == metered.name and input.end == system.no_limit
    invariant every file: List<u8> {
      if io.holds(input.name, file) {
        has_read(file, input.position(), metered.packets, metered.rejected_headers)
          and (options.keep_going or header.is_sound_before(file, input.position()))
          and (input.position() == file.size
            or just_rejected == rejected_before(file, input.position()))
      }
    }

    invariant metered.stopped_at is none and report_stop never called
    invariant if flow_meter.flows.has_oldest_first() {
      (old flow_meter).flows.has_oldest_first() and has_ended_the_right_flows()
    }

    invariant totals.packets == old totals.packets + metered.packets
    invariant totals.packets == flow_meter.packets and totals.records == flow_meter.records
    invariant has_printed(old totals.records, totals.records)
    invariant if has_no_end(old totals.records) { has_no_end(totals.records) }

    offset = input.position()
    if read_header(edit input, prefix) is some(packet) {
      just_rejected = none
      metered.packets = proof_only(metered.packets + [packet])
      totals.add_packet(packet)
      write_records(flow_meter.count(packet), edit totals)
    } else {
      metered.rejected_headers += 1
      if just_rejected is some(first) and not options.keep_going {
        metered.stopped_at = first
        report_stop(prefix, first)
        break
      }

      just_rejected = offset
    }

    // The next read would flush the output anyway, but wouldn't say if any was lost.
    if input.buffered().size < header.size { flush_output() }
  }

  metered
}
