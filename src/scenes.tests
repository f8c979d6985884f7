// Helpers for the tests that run the real main on a simulated machine.
import server/scenarios { CommandResult, read_file_bytes, run_command }
import ./main
import ./samples { csv_of, header_of, host, tick }

// Runs `scene` on a machine that has these files.
pub fn with_files(files: [(Str, [u8])], scene: fn()) {
  scenarios.run(main.main, autostart: false, files: files, scene)
}

// The one file is called `in`.
pub fn with_file(contents: [u8], scene: fn()) { with_files([("in", contents)], scene) }

// Host 1's flow goes on from a.bin to b.bin, and each file has one other flow.
pub fn with_two_files(scene: fn()) {
  a = concat([
    header_of(host(1), tick(0), 60),
    header_of(host(2), tick(1), 80),
    header_of(host(1), tick(2), 1400),
  ])
  b = concat([header_of(host(3), tick(3), 40), header_of(host(1), tick(4), 40)])
  with_files([("a.bin", a), ("b.bin", b)], scene)
}

// Runs a command with `--state`, which has to succeed and write just these records. `totals` is one
// line of its totals.
pub fn expect_records(arguments: Str, records: [Text], totals: Str) {
  outcome = run_command(arguments)
  expect outcome.exit_code == 0 and outcome.stdout == csv_of(records)
  lines = outcome.stderr.lines()
  expect lines.has(totals) and lines[lines.size - 1].starts_with("kept:")
}

// Runs a command that has to be refused, and to leave the file `state_name` as it was.
pub fn expect_refusal(state_name: Str, arguments: Str, reason: Str) {
  before = read_file_bytes(state_name)
  stderr = "flowmeter: can't use the state {state_name}: {reason}\n"
  expect run_command("--state {state_name} {arguments}") == CommandResult { exit_code: 2, stderr }
  expect read_file_bytes(state_name) == before
}
