// Writes the records to standard output, and the totals to standard error.
import io
import ./csv
import ./meter { Record }
import ./totals { Totals }

pub fn write_column_names() {
  claim io.printed() == csv.column_names

  Stdout.write(csv.column_names)
}

// This calls `Stdout.write` itself, since a claim can't see what's printed through a callback.
pub fn write_records(records: [Record], edit totals: Totals) {
  claim io.printed() == records.flat_map(record => csv.line_of(record))
  claim totals.records == old totals.records + records and totals.packets == old totals.packets

  for record in records {
    Stdout.write(csv.record_line(record))
    totals.add_record(record)
  }
}

// Fails if any output has been lost, now or earlier.
pub fn flush_output() {
  io.with_stdout(_ => {})
}

pub type TotalsLost {}

pub fn print_totals(summary: Str) {
  claim succeeds == last Stderr.write(_) returned :done

  // `io.print_error` wouldn't say if they were lost.
  if Stderr.write("{summary}\n") is :failed(_) { fail TotalsLost {} }
}
