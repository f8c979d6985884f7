#!/bin/sh
# Meters each file in closed/ with out/flowmeter, carrying the open flows in meter.state. The
# records of closed/NAME.bin go to records/NAME.csv, and the file to metered/. See README.md.
#
# A job may be ended at any moment, so a run works on a copy of STATE, and one rename decides
# whether it counts. Until it's settled, a run has these files:
#
#   $work/copy     the copy of STATE
#   $work/note     the run's exit code, checksum and name, which are written once it has succeeded
#   records/.part  its records
#   metered/.part  its file, on the way from closed/
#
# A run counts if it has a note and no copy, since the copy has then taken STATE's place.
set -eu
trap 'exit 2' EXIT  # Whatever fails, that's the exit code.

# These are the only variables that the functions share, and only `worst_code` changes.
state=$(realpath meter.state)
work=$state.job
worst_code=0  # The highest exit code of the runs that this job has completed.

say() { printf 'job: %s\n' "$1" >&2; }
fail() { say "$1"; exit 2; }

# True if something has this name, even a link that leads nowhere.
has() { [ -e "$1" ] || [ -L "$1" ]; }

# Asking the command for help would exit with 0, and the help would be filed as records.
check_arguments() {
  local usage='usage: job.sh [--retune OPTION...] [--finish]'
  case ${1-} in '' | --finish | --retune) ;; *) fail "$usage" ;; esac
  case " $* " in *' --help '* | *' -h '*) fail "$usage" ;; esac
}

# Jobs take turns, by STATE's own lock. A job's commands hold it too, in case they outlive it.
take_turn() {
  has "$state.lock" || (umask 077; : >> "$state.lock")
  [ -f "$state.lock" ] || fail "$state.lock isn't a file"
  exec 9>> "$state.lock"
  flock 9
}

meter_closed_files() {
  local file name checksum
  for file in closed/*.bin; do
    has "$file" || break  # A pattern that matches nothing stands for itself.
    name=${file#closed/}
    name=${name%.bin}
    if has "records/$name.csv" || has "metered/$name.bin"; then
      fail "refused $file, since records/ or metered/ already has that name"
    fi
    checksum=$(cksum < "$file") || fail "can't read $file"
    meter "$name" "$checksum" "$file"
  done
}

# finish_or_retune ARGUMENT... makes a run that has no file to name its records after. They're
# called LAST.then-TIME, which sorts after the last name in records/.
finish_or_retune() {
  local file last time
  for file in records/*.csv; do last=$file; done  # The shell lists them in order.
  has "$last" || last=0  # There are no records yet, and 0 sorts before the names to come.
  last=${last#records/}
  last=${last%.csv}
  last=${last%.then-*}  # Replacing an earlier run's TIME keeps the names from growing.
  time=$(date -u +%Y%m%dT%H%M%S.%NZ)

  # No file has an empty checksum, so this run moves nothing out of closed/.
  meter "$last.then-$time" '' "$@"
}

# meter NAME CHECKSUM ARGUMENT... makes one run, whose records will be records/NAME.csv. CHECKSUM is
# that of closed/NAME.bin. Every run has --retune, so that it goes by STATE's own values.
meter() {
  local name="$1" checksum="$2" code=0
  shift 2
  mkdir "$work"
  if has "$state"; then cp -p "$state" "$work/copy"; fi
  out/flowmeter --state "$work/copy" --retune "$@" > records/.part || code=$?
  case $code in 0 | 1 | 3) ;; *) settle; fail "the run with $* failed" ;; esac

  # A name may end in a newline, which $(...) would drop as it read the note. The .csv protects it.
  printf '%s\n' "$code" "$checksum" "$name.csv" > "$work/note"
  sync records/.part records "$work/note" "$work" "$work/.."
  mv "$work/copy" "$state"
  settle
}

# Completes the last run if it counts, or else discards it. This is safe to cut short and repeat.
settle() {
  if has "$work/note"; then
    if ! has "$work/copy"; then complete_run; fi

    # The note goes first, since without its copy a discarded run would seem to count.
    rm "$work/note"
    sync "$work"
  fi
  rm -rf "$work"
  rm -f records/.part
}

# Puts away the records and the file of the run in the note, which may be an earlier job's.
complete_run() {
  local code checksum records_name name checksum_now
  sync "$work/.."
  { read -r code; read -r checksum; records_name=$(cat); } < "$work/note"
  name=${records_name%.csv}
  publish records "$records_name"
  if has "closed/$name.bin" && ! has "metered/$name.bin"; then
    checksum_now=$(cksum < "closed/$name.bin")  # A new file may have taken its name since.
    if [ "$checksum_now" = "$checksum" ]; then mv "closed/$name.bin" metered/.part; fi
  fi
  publish metered "$name.bin"
  sync closed records metered
  if [ "$code" = 3 ]; then say "closed/$name.bin was stopped, so only its start is metered"; fi
  if [ "$code" -gt "$worst_code" ]; then worst_code=$code; fi
}

# publish FOLDER NAME gives the folder's .part its name, in one step even on another disk.
publish() {
  has "$1/.part" || return 0
  if has "$1/$2"; then fail "$1/$2 is in the way of $1/.part"; fi
  mv "$1/.part" "$1/$2"
}

check_arguments "$@"
take_turn
mkdir -p closed records metered
ls closed records > /dev/null  # A * would take a folder that can't be read for an empty one.
settle
meter_closed_files
if [ $# -gt 0 ]; then finish_or_retune "$@"; fi

trap - EXIT
exit "$worst_code"
