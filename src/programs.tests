import exec { FakeExec, FakeStreams, Script, Scripts }
import system { FakeLog }

with Exec, Scripts = FakeExec.new(), Net = FakeStreams.new(), Log = FakeLog.new()

fn launcher_for(programs: Str) -> Launcher {
  Exec.register("brief", Script { steps: [:sleep(1s)] })
  Exec.register("lasting", Script { steps: [:sleep(24h)] })
  Exec.register("/bin/sh", Script { steps: [:read_to_end], ignores_signals: true })
  Launcher.new(json.decode_strict<Approved>("\{\"programs\":[{programs}]}"), "/club")
}

fn run_for(edit launcher: Launcher, time: Duration) {
  end = Clock.monotonic() + time
  while Clock.monotonic() < end {
    launcher.tend()
    tasks.limit_waits(end - Clock.monotonic(), () => launcher.wait())
  }
}

fn names(launcher: Launcher) -> List<Text> { launcher.running().map((_, program) => program.name) }

// Leaves out the watchdogs.
fn commands() -> List<List<Text>> { Exec.calls.filter(call => call[0] != "/bin/sh") }

test "each program is started with its arguments" {
  var launcher =
    launcher_for(`{"name":"a","command":["lasting","-x"]},{"name":"b","command":["brief"]}`)
  launcher.tend()
  expect commands() == [["lasting", "-x"], ["brief"]] and names(launcher) == ["a", "b"]

  run_for(edit launcher, 1m)
  expect commands().size == 2 and names(launcher) == ["a"]

  launcher.stop_all()

  // The last signal is for any helpers that are left in its group.
  expect Exec.signals == [:term, :cont, :kill] and names(launcher) == []
}

test "a watchdog is in each running program's group, and doesn't count as that program" {
  var launcher = launcher_for(`{"name":"a","command":["lasting"]},{"name":"b","command":["brief"]}`)
  launcher.tend()
  numbers = launcher.running().keys()
  groups = Exec.start_settings.filter_map(start => {
    if start.group is :join(group) { group } else { none }
  })

  expect groups == numbers and numbers.size == 2
  run_for(edit launcher, 1m)
  expect launcher.watchdogs.keys() == [0]
}

test "a program whose watchdog can't be started still runs, and that's logged" {
  var launcher = launcher_for(`{"name":"a","command":["lasting"]}`)
  Exec.register_once("/bin/sh", Script { runnable: false })
  launcher.tend()
  expect names(launcher) == ["a"]
    and Log.lines == [`"a" may outlive a crash, as /bin/sh couldn't be started`]
}

test "programs that won't stop share one grace period" {
  Exec.register("deaf", Script { steps: [:sleep(24h)], ignores_signals: true })
  var launcher = launcher_for(`{"name":"a","command":["deaf"]},{"name":"b","command":["deaf"]}`)
  launcher.tend()
  began = Clock.monotonic()
  launcher.stop_all()
  expect 3s <= Clock.monotonic() - began < 3.5s and names(launcher) == []
}

test "a program's number stops counting as soon as it's reaped" {
  var launcher = launcher_for(`{"name":"b","command":["brief"]}`)
  launcher.tend()
  launcher.wait()
  expect names(launcher) == []
}

test "a number stands for the program whose command it runs, after another has ended" {
  var launcher = launcher_for(`{"name":"a","command":["brief"]},{"name":"b","command":["lasting"]}`)
  launcher.tend()
  number_of_b = launcher.running().keys()[1]
  run_for(edit launcher, 1m)
  expect launcher.running().map((number, program) => (number, program.name)) == [(number_of_b, "b")]
}

test "a program that's to keep running is started again, after a pause" {
  var launcher = launcher_for(`{"name":"b","command":["brief"],"keep_running":true}`)
  run_for(edit launcher, 15s)
  expect commands().size == 3
}

test "a program that's missing is reported, and doesn't stop the others" {
  Exec.only_scripts = true
  var launcher = launcher_for(`{"name":"x","command":["typo"]},{"name":"a","command":["lasting"]}`)
  run_for(edit launcher, 1s)
  expect names(launcher) == ["a"]
    and Log.lines == [`"x" couldn't be started: no such file or folder`]
}

test "each program needs a name of its own and a command" {
  programs = each(
    `{"name":"a","command":[]}`,
    `{"name":"","command":["brief"]}`,
    `{"name":"a","command":["brief"]},{"name":"a","command":["lasting"]}`,
  )

  expect launcher_for(programs) fails json.Error { .. }
}
