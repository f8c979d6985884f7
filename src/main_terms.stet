// The terms for the claims about which files the program writes.
part of main

// True if the command line has `--state`, and this is its path, or where a link there leads.
spec fn is_state(path: Path) -> Bool {
  last cli.read<Options>(_, _, _, _, _) returned options
    and options.state is some(name)
    and last file_details.resolve_link(given) returned resolved
    and given.bytes == name.path().bytes
    and path.bytes == resolved.bytes
}

// This is only for the claim, which can't write out a Path. The code spells the name by itself.
fn lock_beside(state_path: Path) -> Path { "{state_path}.lock" }
