const stat_fields = "S 2611 2617 1526 0 -1 4194304 2894 6562 21 2 3 0 2 0 20 0 1 0 26851 17174528\n"

test "a process can't choose its parent by its name" {
  name = each("python3", "", "a b", "x) S 1 (", ")\n) R 7 7")
  expect parse_stat("2617 ({name}) {stat_fields}")
    == StatLine { stat: Stat { process: 2617, parent: 2611, started: 26851 }, group: 2617 }
}

test "a process that moves to another group looks the same to a trace" {
  before = parse_stat("2617 (sh) {stat_fields.replace("2617", "2611")}") else panic("it's whole")
  after = parse_stat("2617 (sh) {stat_fields}") else panic("it's whole")
  expect (before.group, after.group) == (2611, 2617) and before.stat == after.stat
}

test "a stat line that's cut short isn't read" {
  expect parse_stat(each("", "2617 (sh", "2617 (sh) S 2611 2617")) is none
}

// A model of the kernel's process table. `program` is the truth that the daemon is trying to find
// out: the launched program that a process descends from. Every process starts in the same tick,
// so start times are no help.
data Task { parent: Int, program: Int? }

type Event = exit(Int) | fork(parent: Int, child: Int)

const init = 1
const daemon = 2
const screen = 3
const tow = 4
const launched = [screen, tow]

shared type Table {
  tasks: Map<Int, Task>,
  caller: Int,
  has_caller_exited: Bool = false,
  // Each event happens just before the daemon's question of that number.
  events: List<(Int, Event)> = [],
  questions: Int = 0,
}

Table is Kernel {
  fn caller(edit self) -> Int fails Refusal {
    @advance()
    if @has_caller_exited { fail Refusal.changed }
    @caller
  }

  fn stat(edit self, process: Int) -> Kernel.stat {
    @advance()
    task = @tasks.get(process) else return :refused(:changed)
    :found(Stat { process, parent: task.parent, started: 0 })
  }
}

fn Table.advance(edit self) {
  for (question, event) in copy @events {
    if question != @questions { continue }
    match event {
      :exit(process) => {
        _ = @tasks.swap_remove(process)
        for _, edit task in @tasks {
          if task.parent == process { task.parent = init }
        }

        if process == @caller { @has_caller_exited = true }
      }
      :fork(parent, child) => if @tasks.has(parent) and not @tasks.has(child) {
        @tasks[child] = Task { parent, program: @tasks[parent].program }
      }
    }
  }

  @questions += 1
}

// 5, 6 and 7 are a line of the screen's descendants, and 8, 9 and 10 are a line of strangers.
// The daemon has a child, 11, that it didn't launch.
fn club_computer() -> Map<Int, Task> {
  Map.of_pairs([
    (init, Task { parent: 0, program: none }),
    (daemon, Task { parent: init, program: none }),
    (screen, Task { parent: daemon, program: screen }),
    (tow, Task { parent: daemon, program: tow }),
    (5, Task { parent: screen, program: screen }),
    (6, Task { parent: 5, program: screen }),
    (7, Task { parent: 6, program: screen }),
    (8, Task { parent: init, program: none }),
    (9, Task { parent: 8, program: none }),
    (10, Task { parent: 9, program: none }),
    (11, Task { parent: daemon, program: none }),
  ])
}

fn traced(caller: Int, events: List<(Int, Event)> = []) -> Int {
  with Kernel = Table { tasks: club_computer(), caller, events } {
    trace_caller(daemon, launched).launched
  }
}

test "a launched program and its descendants are traced to that program" {
  expect traced(tow) == tow
  expect traced(each(screen, 5, 6, 7)) == screen
}

test "everyone else is a stranger" {
  expect traced(each(init, daemon, 8, 9, 10, 11)) fails :stranger
}

test "an orphaned helper is a stranger" { expect traced(7, [(0, :exit(5))]) fails :stranger }

test "a caller whose number went to family is refused" {
  expect traced(10, [(1, :exit(10)), (1, :fork(screen, 10))]) fails :changed
}

test "a caller whose parent's number went to family is refused" {
  expect traced(10, [(2, :exit(9)), (2, :fork(screen, 9))]) fails :changed
}

test "numbers that are reused in a circle don't keep the trace going" {
  events: List<(Int, Event)> = [(3, :exit(8)), (3, :fork(10, 8))]
  expect traced(10, events) fails :changed
}

test "whenever one or two numbers are recycled, nobody passes for another program's family" {
  set_time_limit(120s)
  caller = each(7, 10)
  truth = club_computer()[caller].program
  var recyclings = List<List<(Int, Event)>>()
  for question in 1..=9 {
    for process in caller - 2..=caller {
      for parent in [init, screen, tow] {
        recyclings.push([(question, :exit(process)), (question, :fork(parent, process))])
      }
    }
  }

  for one in recyclings {
    for other in recyclings + [[]] {
      program = traced(caller, one + other) catch _ { continue }
      expect truth == program
    }
  }
}
