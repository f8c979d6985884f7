// Opens each FILE, takes headers from it, and reports those that are rejected.
part reading_terms

import cli
import io
import ./header { Header }

// Opens the FILE at this position on the command line. Returns none after the last one.
pub fn open_input(files: [cli.FileOrDash], at: Size) -> io.Reader? {
  claim if succeeds {
    is_opened(result, files, at) and io.reader_or_stdin never failed
  }

  file = try files.get(at)
  io.reader_or_stdin(file.path())
}

// How the reports about the FILE at this position begin.
pub fn report_prefix(files: [cli.FileOrDash], at: Size) -> Text {
  if files.size > 1 { "flowmeter: {files[at].text()}" } else { "flowmeter" }
}

// Takes the next header from the input's buffer. If it's rejected, says why and returns none.
// Headers have a fixed size, so the next one can still be read, unless bytes were lost.
pub fn read_header(edit input: io.Reader, prefix: Str) -> Header? {
  spec piece = (old input).buffered().first_items(header.size)
  claim input.position() == (old input).position() + piece.size
  claim (result is not none) == header.is_valid(piece)
  claim if result is some(packet) { packet == header.decode(piece) }

  offset = input.position()
  bytes = input.buffered().first_items(header.size)
  packet: Header? = header.decode(bytes) catch rejection {
    io.print_error("{prefix}: rejected the header at byte {offset}: {rejection.message}")
    none
  }

  input.skip(bytes.size)
  packet
}

pub fn report_stop(prefix: Str, offset: Int) {
  io.print_error("{prefix}: stopped at byte {offset}, after two rejected headers in a row")
}
