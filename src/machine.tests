// A simulated machine that runs the real main, for the tests of whole commands.
import server/scenarios { CommandResult, HostProcess, read_file_bytes, run_command, wait }
import ./main

pub const old_map = """
  0 pop
  16001 swap 17001
  16002 swap 17002
  65536-66559 forward 1
  66560-66815 forward 2
  600000-600255 drop
  1048575 forward 1073741823

  """

pub const r2_map = """
  0 pop
  16001 swap 1
  16002 forward 1
  16003 forward 10
  65536-66815 forward 1
  70000-70099 forward 2
  1048575 forward 1073741823

  """

// Port 252 is the last that fits in a label's one-byte code.
const ports_map = """
  0 pop
  256-511 forward 1
  512-767 swap 1
  768-1023 forward 2
  1024 forward 252
  1025 forward 253
  2048-2303 drop

  """

pub fn with_tool(scene: fn()) {
  scenarios.run(
    main.main,
    autostart: false,
    files: [
      ("edge.map", "0 pop\n100-199 swap 2000\n1024-2047 forward 7\n"),
      ("twice.map", "1-9 pop\n5 drop\n"),
      ("empty.map", "\n"),
      ("old.map", old_map),
      ("r2.map", r2_map),
      ("ports.map", ports_map),
    ],
    scene,
  )
}

pub fn compile_to(map: Str, path: Str) -> List<u8> {
  expect run_command("compile {map} {path}").exit_code == 0
  read_file_bytes(path) else panic("compile wrote it")
}

pub fn hidden_files() -> List<Text> {
  scenarios.main_host().edit_disk(disk => disk.files.keys()).filter(name => name.starts_with("."))
}

// On the simulated machine, a command that runs alone has ended after this long.
pub const ended_ms = 18

// Starts a command, and stops it after that many milliseconds.
pub fn start_for(command: Str, ms: Int) -> HostProcess {
  process = scenarios.start_command(command)
  wait(1ms * ms)
  process.signal(:stop)
  process
}

// Starts a command, and stops it once it has made a hidden file, or has had time to.
pub fn start_writing(command: Str) -> HostProcess {
  before = hidden_files()
  process = scenarios.start_command(command)
  for _ in 0..ended_ms {
    if hidden_files() == before { wait(1ms) }
  }

  process.signal(:stop)
  expect process.exit_code() is none and not hidden_files().is_empty()
  process
}

// Lets a command run to its end, unless it has to wait for one that's stopped.
pub fn resume(process: HostProcess) {
  process.signal(:cont)
  _ = process.wait_for_exit(200ms)
}

pub fn outcome_of(process: HostProcess) -> CommandResult {
  exit_code = process.wait_for_exit(1m) else panic("nothing holds it up for that long")
  CommandResult { exit_code, stdout: process.stdout(), stderr: process.stderr() }
}
