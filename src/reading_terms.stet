// The terms for claims about how much of a file has been read, and where it's stopped.
part of reading

import system
import ./options { Options }
import ./outcome { FileOutcome }

// True if `input` is the FILE at this position, with nothing read yet, or none if there's no such
// FILE.
pub spec fn is_opened(input: io.Reader?, files: [cli.FileOrDash], at: Size) -> Bool {
  reader = input else return at >= files.size
  at < files.size
    and reader.position() == 0
    and reader.end == system.no_limit
    and if files[at].path() is some(path) { reader.name == path.display() }
}

// True if `position` is between two headers of the file, and those before it were these packets and
// this many that were rejected.
pub spec fn has_read(file: [u8], position: Int, packets: [Header], rejected: Int) -> Bool {
  (position == file.size or (0 <= position < file.size and position % header.size == 0))
    and packets == header.packets_in(file[..position])
    and packets.size + rejected == position.ceil_div(header.size)
}

// The offset of the header that ends at `position`, if there is one and it's rejected.
pub spec fn rejected_before(file: [u8], position: Int) -> Int? {
  start = position - header.size
  if 0 <= start and position <= file.size and not header.is_valid(file[start..position]) {
    start
  } else {
    none
  }
}

// True if `metered` has the right stop for its file, and counts each header up to there.
pub spec fn is_right_for_file(metered: FileOutcome, options: Options) -> Bool {
  every file: List<u8> {
    if io.holds(metered.name, file) {
      is_right_stop(file, metered.stopped_at, options)
        and metered.describes(up_to_stop(file, metered.stopped_at))
    }
  }
}

// True if `stop` is the offset of the file's first two rejected headers in a row, or none if it has
// no such two or the user chose to keep going.
pub spec fn is_right_stop(file: [u8], stop: Int?, options: Options) -> Bool {
  if options.keep_going { return stop is none }
  at = stop else return header.is_sound_before(file, file.size)
  header.rejects_two_at(file, at) and header.is_sound_before(file, at + header.size)
}

// The part of the file that a run covers, which includes the two headers that stopped it.
spec fn up_to_stop(file: [u8], stop: Int?) -> [u8] {
  at = stop else return file
  file.first_items(at + 2 * header.size)
}
