#!/bin/sh
set -eu
trap 'exit 2' EXIT  # Whatever fails, that's the exit code.
state=$(realpath meter.state)
work=$state.job
usage='usage: job.sh [--retune OPTION...] [--finish]'
worst=0

say() { printf 'job: %s\n' "$1" >&2; }
fail() { say "$1"; exit 2; }
has() { [ -e "$1" ] || [ -L "$1" ]; }

# meter NAME CHECKSUM ARGUMENT... runs the command on a copy of STATE, with STATE's own values. The
# run counts once the copy has taken STATE's place, which is when $work has its note and no copy.
meter() {
  name=$1 checksum=$2 code=0
  shift 2
  mkdir "$work"
  if has "$state"; then cp -p "$state" "$work/copy"; fi
  out/flowmeter --state "$work/copy" --retune "$@" > records/.part || code=$?
  case $code in 0 | 1 | 3) ;; *) settle; fail "the run with $* failed" ;; esac
  printf '%s\n' "$code" "$checksum" "$name.csv" > "$work/note"
  sync records/.part records "$work/note" "$work" "$work/.."
  mv "$work/copy" "$state"
  settle
}

# Completes the last run if it counts, or else discards it. This is safe to cut short and repeat.
settle() {
  if has "$work/note"; then
    if ! has "$work/copy"; then complete_run; fi
    rm "$work/note"
    sync "$work"
  fi
  rm -rf "$work"
  rm -f records/.part
}

complete_run() {
  sync "$work/.."
  { read -r code; read -r checksum; name=$(cat); } < "$work/note"
  name=${name%.csv}
  publish records "$name.csv"
  if has "closed/$name.bin" && ! has "metered/$name.bin"; then
    now=$(cksum < "closed/$name.bin")  # A new file may have taken its name since.
    if [ "$now" = "$checksum" ]; then mv "closed/$name.bin" metered/.part; fi
  fi
  publish metered "$name.bin"
  sync closed records metered
  if [ "$code" = 3 ]; then say "closed/$name.bin was stopped, so only its start is metered"; fi
  if [ "$code" -gt "$worst" ]; then worst=$code; fi
}

# publish FOLDER NAME gives the folder's .part its name, in one step even on another disk.
publish() {
  has "$1/.part" || return 0
  if has "$1/$2"; then fail "$1/$2 is in the way of $1/.part"; fi
  mv "$1/.part" "$1/$2"
}

case ${1-} in '' | --finish | --retune) ;; *) fail "$usage" ;; esac
case " $* " in *' --help '* | *' -h '*) fail "$usage" ;; esac

# Jobs take turns, by STATE's own lock. A job's commands hold it too, in case they outlive it.
has "$state.lock" || (umask 077; : >> "$state.lock")
[ -f "$state.lock" ] || fail "$state.lock isn't a file"
exec 9>> "$state.lock"
flock 9

mkdir -p closed records metered
ls closed records > /dev/null  # A * would take a folder that can't be read for an empty one.
settle
for file in closed/*.bin; do
  has "$file" || break
  name=${file#closed/}
  name=${name%.bin}
  if has "records/$name.csv" || has "metered/$name.bin"; then
    fail "refused $file, since records/ or metered/ already has that name"
  fi
  checksum=$(cksum < "$file") || fail "can't read $file"
  meter "$name" "$checksum" "$file"
done

# The records of --finish or --retune get a name of their own, which sorts after the last ones.
if [ $# -gt 0 ]; then
  for last in records/*.csv; do :; done
  has "$last" || last=0
  last=${last#records/}
  last=${last%.csv}
  time=$(date -u +%Y%m%dT%H%M%S.%NZ)
  meter "${last%.then-*}.then-$time" '' "$@"
fi

trap - EXIT
exit "$worst"
