// The club's approved programs, and the processes that the daemon runs for them.
import children
import exec
import io
import json { Json }
import tasks
import ./ancestry
import ./entries { Label }

const restart_delay = 5s

// How long a program has between SIGTERM and SIGKILL.
const grace = 3s

// How long the daemon has to stop, before the signal ends it outright. The programs may use all of
// their grace, and it then still has to kill and reap those that are left, so it gets as long
// again.
pub const stop_time_limit = grace * 2

const poll_interval = 10ms

// Linux kills only the daemon's own child when the daemon dies, and that may be a wrapper script.
// So this waits in each program's process group, and kills the group when its input ends. Only the
// daemon has the other end. It isn't a program's ancestor, so it has no part in who gets in.
const watchdog_script = "trap '' HUP INT QUIT TERM USR1 USR2; read _; kill -s KILL 0"

// A person operates an `attended` program. One that's to `keep_running` is started again when it
// ends.
pub data Program { name: Label, command: Words, attended: Bool = false, keep_running: Bool = false }

type Words = List<Text> where it.size > 0, "can't be empty"

pub data Approved { programs: List<Program> }
  where has_distinct_names(programs), "two programs have the same name"

pub Approved is Json

fn has_distinct_names(programs: [Program]) -> Bool {
  Set.of(programs.map(program => program.name)).size == programs.size
}

// Each program is known by its position in `programs`.
pub type Launcher {
  programs: List<Program>,
  folder: Text,
  processes: children.Children<Size>,
  start_times: Map<Size, MonotonicTime>,
  watchdogs: Map<Size, exec.Child> = Map(),
}

// `folder` is the logbook's absolute path, which the programs find in LOGBOOK_DIR.
pub fn Launcher.new(approved: Approved, folder: Str) -> Launcher {
  var start_times = Map<Size, MonotonicTime>()
  for position in 0..approved.programs.size { start_times[position] = Clock.monotonic() }
  Launcher {
    programs: approved.programs,
    folder,
    processes: children.Children<Size>.new(max_queued_bytes: 0),
    start_times,
  }
}

// The programs that are running, by process number. Ask again for each caller: a number is only
// safe from reuse until `wait` reaps its process, which is before `tend` hears of that.
pub fn Launcher.running(self) -> Map<Int, Program> {
  // Each number is what the program's own child has just now. One that's reaped has 0.
  claim every process, program in result {
    process != 0 and any position, listed in @programs {
      listed == program
        and @processes.child(position) is some(child)
        and Exec.pid(child) returned process
    }
  }

  var running = Map<Int, Program>()
  for position, program in @programs {
    child = @processes.child(position) else continue
    process = Exec.pid(child)
    if process != 0 { running[process] = program }
  }

  running
}

// Waits until `tend` has something to do.
pub fn Launcher.wait(edit self) {
  time_left = @start_times.values().min().map(start => start - Clock.monotonic()) else forever
  tasks.limit_waits(time_left, () => @processes.wait())
}

// Notes which programs have ended, and starts those that are due.
pub fn Launcher.tend(edit self) {
  while @processes.next() is some(event) {
    :exited(position, result) = event else panic("no program's output is piped")
    _ = @watchdogs.swap_remove(position)
    program = @programs[position]
    Log.line("{program.name} {describe(result.status)}")
    if program.keep_running { @start_times[position] = Clock.monotonic() + restart_delay }
  }

  for position, start in copy @start_times {
    if start <= Clock.monotonic() { @start(position) }
  }
}

fn Launcher.start(edit self, position: Size) {
  _ = @start_times.swap_remove(position)
  command = @programs[position].command
  options = exec.Start {
    output: :inherit,
    error: :inherit,
    // Not a :tree, which puts a process in between. Tracing relies on this being our own child.
    group: :new_group,
    env: [exec.Variable { name: "LOGBOOK_DIR", value: @folder }],
  }

  started = exec.start(exec.any_program(command[0], command[1..]), options)
  if not @processes.add(position, started, stop: exec.StopOptions { grace }) {
    panic("a program is only due once it has ended")
  }

  if @processes.child(position) is some(child) { @start_watchdog(position, Exec.pid(child)) }
}

fn Launcher.start_watchdog(edit self, position: Size, group: Int) {
  options = exec.Start { input: :pipe, input_permit: exec.any_input(), group: :join(group) }
  match exec.start_detached(exec.any_program("/bin/sh", ["-c", watchdog_script]), options) {
    :started(watchdog) => @watchdogs[position] = watchdog.into_owner()
    :not_runnable | :failed(_) =>
      Log.line("{@programs[position].name} may outlive a crash, as /bin/sh couldn't be started")
  }
}

// A wrapper script ends as soon as it's signaled, so the grace is for its whole process group.
pub fn Launcher.stop_all(edit self) {
  // What a wrapper leaves behind becomes the daemon's child, where it can be seen.
  _ = Exec.adopt_orphans()
  groups = @running().keys()
  for position in reverse 0..@programs.size { @processes.stop(position) }
  tasks.uncanceled(grace, () => {
    // One look can miss a process that's changing parents.
    var quiet_looks = 0
    while quiet_looks < 2 and tasks.sleep(poll_interval) is :woke {
      quiet_looks = if @is_anything_running(groups) { 0 } else { quiet_looks + 1 }
    }
  })

  @processes.stop_all()
}

fn Launcher.is_anything_running(self, groups: [Int]) -> Bool {
  for position in 0..@programs.size {
    if @processes.child(position) is some(child) and not Exec.has_ended(child) { return true }
  }

  :ok(orphans) = Exec.adopted() else return true  // If it can't tell, they get all of their grace.
  orphans.any(orphan => groups.has(group_of(orphan) else return true))
}

fn group_of(process: Int) -> Int? {
  line = io.read("/proc/{process}/stat") catch _ { return none }
  ancestry.parse_stat(line)?.group
}

fn describe(status: exec.ExitStatus) -> LogLine {
  match status {
    :exited(code) => "exited with code {code}"
    :killed(signal) => "was killed by signal {signal}"
    :not_runnable => "couldn't be started: it isn't a program"
    :failed(cause) => "couldn't be started: {cause}"
    :needs_terminal => "was stopped, because it needs a terminal of its own"
    :timed_out | :too_large | :canceled => "was stopped"
  }
}
