// What is left in the state after a failure or a kill.
import sim
import server/scenarios {
  check_all_or_nothing, main_host, read_file_bytes, run_command, set_disk_fault, start_command,
}
import ./scenes { with_two_files }

test "a reader that goes away leaves the old values" with scenarios {
  with_two_files(() => {
    expect run_command("--state s a.bin").exit_code == 0
    before = read_file_bytes("s")
    process = start_command("--state s --retune --table-size 1")
    process.close_output()
    expect process.wait_for_exit(1m) == 141 and read_file_bytes("s") == before
  })
}

test "whatever fails on the disk, the exit code says whether the state was saved" with scenarios {
  with_two_files(() => {
    expect run_command("--state expected a.bin b.bin").exit_code == 0
    is_first_run = each(true, false)
    if not is_first_run { expect run_command("--state s a.bin").exit_code == 0 }
    before = read_file_bytes("s")

    // A second failure may come as the old state is put back.
    changes_between_failures: List<Int> = [each(0..8), each(0, 1, 2, 3, 99)]
    main_host().edit_disk((edit disk) => disk.failing_changes = changes_between_failures)

    outcome = run_command(if is_first_run { "--state s a.bin b.bin" } else { "--state s b.bin" })
    if outcome.exit_code == 2 {
      expect read_file_bytes("s") == before and outcome.stderr.contains(" the state s: ")
    } else {
      expect outcome.exit_code == 0 and read_file_bytes("s") == read_file_bytes("expected")
      expect changes_between_failures[1] < 99 or not outcome.stderr.contains("power cut")
    }
  })
}

test "a full disk fails the run before its totals are printed" with scenarios {
  with_two_files(() => {
    expect run_command("--state s a.bin").exit_code == 0
    before = read_file_bytes("s")
    set_disk_fault(:full)
    outcome = run_command("--state s b.bin")
    expect outcome.exit_code == 2 and read_file_bytes("s") == before
    expect outcome.stderr.starts_with("flowmeter: can't save the state s: ")
  })
}

test "if the folder can't be synced, a run fails only once the old state is back" with scenarios {
  with_two_files(() => {
    expect run_command("--state s a.bin").exit_code == 0
    before = read_file_bytes("s")
    set_disk_fault(:error_after(1), checks_next_run: false)
    outcome = run_command("--state s b.bin")
    expect outcome.exit_code == 0 and read_file_bytes("s") != before
    expect outcome.stderr.contains(
      "\nflowmeter: the state is saved, but a power cut could undo that"
    )
  })
}

// Disk errors and power cuts are tried apart. If a disk can neither sync the new state nor take the
// old one back, the run has to count as saved, and a power cut could then undo it.
test "a kill, a power cut or a failing disk leaves the old state or the new one" with scenarios {
  with_two_files(() => {
    if each(true, false) { expect run_command("--state s a.bin").exit_code == 0 }
    left_out: sim.FaultKind = each(:power_loss, :error)
    arguments = each("--state s b.bin", "--state s --retune --table-size 1")
    check_all_or_nothing(arguments, except: [left_out], ignored_files: ["s.lock"])
  })
}
