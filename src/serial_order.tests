// Commands that run at once on one table, compared with every order of a plain model.
import tasks
import server/scenarios { CommandResult, HostProcess, run_command, write_file }
import ./machine { ended_ms, hidden_files, outcome_of, resume, start_for, start_writing, with_tool }

// A plain model of the table, which has the ports of labels 1 and 2, and of the commands on it.
type Ports = List<Int>
type Job = compile(first: Int, second: Int) | reroute(from: Int, to: Int)

fn map_text(ports: Ports) -> Text { "1 forward {ports[0]}\n2 forward {ports[1]}\n" }

// Returns the job's command line, after writing any map that it needs.
fn Job.prepare(self) -> Text {
  match self {
    :compile(first, second) => {
      write_file("{first}-{second}.map", map_text([first, second]))
      "compile {first}-{second}.map r.table"
    }
    :reroute(from, to) => "reroute r.table {from} {to}"
  }
}

// The tables that the job may leave if it runs alone and ends so. There are none if it can't.
fn Job.may_leave(self, ports: Ports, outcome: CommandResult) -> List<Ports> {
  after: Ports = match self {
    :compile(first, second) => [first, second]
    :reroute(from, to) => ports.map(port => if port == from { to } else { port })
  }

  is_reported = match self {
    :compile(_, _) => outcome.exit_code == 0
    :reroute(from, _) => {
      count = ports.count(port => port == from)
      (outcome.exit_code == 0) == (count > 0)
        and outcome.stdout.starts_with("rerouted      {count} label")
    }
  }

  match outcome.exit_code {
    0 | 1 if is_reported => [after]
    2 if outcome.stdout == "" => [ports]
    3 | 101 => [after]           // The disk kept failing, or the output was lost.
    137 | 143 => [ports, after]  // It was killed.
    else => []
  }
}

fn has_serial_order(start: Ports, runs: [(Job, CommandResult)], answers: Str) -> Bool {
  if runs.is_empty() { return map_text(start) == answers }
  for at, (job, outcome) in runs {
    others = runs[..at] + runs[at + 1..]
    if job.may_leave(start, outcome).any(left => has_serial_order(left, others, answers)) {
      return true
    }
  }

  false
}

// `run_all` runs the jobs' command lines, and returns how each ended.
fn expect_serial(jobs: [Job], run_all: fn([Text]) -> List<CommandResult>) {
  expect run_command(Job.compile(1, 2).prepare()).exit_code == 0
  outcomes = run_all(jobs.map(job => job.prepare()))
  runs = List.filled_by(jobs.size, at => (jobs[at], outcomes[at]))
  expect has_serial_order([1, 2], runs, run_command("lookup --table r.table 1 2").stdout)

  // The next command removes whatever they left.
  expect run_command(Job.compile(1, 2).prepare()).exit_code == 0
  expect hidden_files().is_empty()
}

type Fate = spared | killed | failed_sync

fn Fate.befall(self, process: HostProcess) {
  match self {
    :spared => {}
    :killed => process.signal(:kill)
    :failed_sync => scenarios.main_host().edit_disk(disk => { disk.failing_syncs = 1 })
  }

  resume(process)
}

test "three commands at once act and report as if they ran in turn, whatever fails" with scenarios {
  set_time_limit(120s)
  with_tool(() => {
    first: Job = each(Job.compile(1, 3), Job.reroute(2, 1))
    expect_serial([first, :compile(1, 4), :reroute(1, 7)], commands => {
      simulate(except: [:power_loss], () => tasks.map(commands, command => run_command(command)))
    })
  })
}

// The simulation above seldom holds up two commands at once.
test "commands act as if they ran in turn when each begins during the one before" with scenarios {
  set_time_limit(120s)
  with_tool(() => {
    first = each(Job.compile(1, 3), Job.reroute(2, 1))
    second = each(Job.compile(1, 4), Job.reroute(2, 5))
    expect_serial([first, second, :reroute(1, 7)], commands => {
      early = start_writing(commands[0])
      middle = start_writing(commands[1])
      each(Fate.all).befall(early)
      late = start_for(commands[2], each(0..=ended_ms))
      resume(middle)
      resume(late)
      [early, middle, late].map(process => outcome_of(process))
    })
  })
}

test "a command reports what it did, wherever another comes in and its sync fails" with scenarios {
  set_time_limit(120s)
  with_tool(() => {
    first = each(Job.compile(1, 3), Job.reroute(1, 7))
    second = each(Job.compile(1, 2), Job.reroute(1, 7), Job.reroute(2, 1), Job.reroute(7, 1))
    expect_serial([first, second], commands => {
      ms = each(0..=ended_ms)
      early = start_for(commands[0], ms)
      if ms == ended_ms { expect early.exit_code() == 0 }  // So no moment was left out.
      late = scenarios.start_command(commands[1])
      resume(late)
      Fate.failed_sync.befall(early)
      outcomes = [early, late].map(process => outcome_of(process))
      scenarios.main_host().edit_disk(disk => { disk.failing_syncs = 0 })
      outcomes
    })
  })
}
