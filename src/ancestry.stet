// Traces a caller to the launched program that it descends from.
//
// A process can exit between two reads of /proc, and its number can go to another. So the chain is
// read from the caller upward, then again downward, and the caller is confirmed before and after:
//
//     confirm the caller
//       read the caller
//         read its parent
//           …
//         read its parent again
//       read the caller again
//     confirm the caller again
//
// A process whose parent exits is given an older process as its parent, which has another number.
// So if both reads of a process name the same parent, that parent kept its number in between, and
// the reads inside them were of the real parent. By induction the whole chain is real. This doesn't
// depend on start times, which are too coarse to tell two processes apart.
import ./processes { History }

// What /proc says about a process. `started` is in clock ticks since the machine booted.
pub data Stat { process: Int, parent: Int, started: Int }

pub table Refusal | reason: Str {
  stranger        | "the caller wasn't started by this daemon, or was orphaned when its parent exited"
  changed         | "the caller or one of its ancestors exited before its ancestry was confirmed"
  unreadable      | "the caller's ancestry can't be read from /proc"
  forbidden       | "the daemon isn't allowed to trace the caller's ancestry, as with another user's process"
  sandboxed       | "the caller is in another namespace, so its ancestry can't be confirmed"
  unconfirmed     | "the system can't confirm which process is calling (that needs Linux 6.5 or later)"
}

// `launched` is the ancestor that the daemon started, which may be the caller itself.
pub data Lineage { caller: Int, launched: Int }

// What can be asked about one caller.
pub port Kernel {
  // The caller's number. This fails unless the caller still has that number.
  caller() -> Int fails Refusal
  stat(process: Int) within forever -> found(Stat) | refused(Refusal)
}

// `launched` has the daemon's children that it hasn't reaped, whose numbers can't be reused.
pub fn trace_caller(daemon: Int, launched: [Int]) -> Lineage fails Refusal {
  // The caller is confirmed before the first read, and again after the last.
  claim before Kernel.stat(_) { Kernel.caller.calls.size == 1 }
  claim if succeeds {
    Kernel.caller.calls.size == 2
      and every Kernel.caller() returned number { number == result.caller }
  }

  // The reads go up the chain and come down it again, with the same answers.
  claim if succeeds {
    reads = Kernel.stat.calls
    is_up_and_down(reads, result.caller, result.launched, daemon) and launched.has(result.launched)
  }

  // The harm: whatever exits and whichever numbers are recycled meanwhile, a caller that's let in
  // really is of that program's family.
  claim every history: History {
    if succeeds and history.explains(result.caller, Kernel.stat.calls, launched) {
      history.caller.family == result.launched
    }
  }

  caller = Kernel.caller()
  var first = List<Stat>(), seen = Set<Int>(), process = caller
  while process != daemon {
    invariant Kernel.stat.calls.size == first.size
    invariant process == (first.last()?.parent else caller)
    invariant every i in 0..first.size {
      is_read(Kernel.stat.calls[i], if i == 0 { caller } else { first[i - 1].parent }, first[i])
    }

    if process == 0 { fail Refusal.stranger }  // That's the parent of the first process.
    if not seen.add(process) { fail Refusal.changed }
    stat = read_stat(process)
    first.push(stat)
    process = stat.parent
  }

  var second = List<Stat>()
  for left, stat in reverse first {
    invariant second.size == first.size - left
      and Kernel.stat.calls.size == first.size + second.size
    invariant every i in 0..first.size {
      is_read(Kernel.stat.calls[i], if i == 0 { caller } else { first[i - 1].parent }, first[i])
    }

    invariant every i in 0..second.size {
      is_read(Kernel.stat.calls[first.size + i], first[first.size - 1 - i].process, second[i])
    }

    second.push(read_stat(stat.process))
  }

  second.reverse()
  if Kernel.caller() != caller { fail Refusal.changed }
  lineage = judge(daemon, launched, caller, first, second)
  prove every i in 0..first.size { is_read(Kernel.stat.calls[i], first[i].process, first[i]) }
  prove every i in 0..first.size {
    is_read(Kernel.stat.calls[2 * first.size - 1 - i], first[i].process, first[i])
  }

  prove every history: History {
    if history.explains(caller, Kernel.stat.calls, launched) {
      history.caller.family == lineage.launched
    }
  } by {
    processes.chain_is_real(history, Kernel.stat.calls, launched, lineage, daemon, first.size - 1)
  }

  lineage
}

fn read_stat(process: Int) -> Stat {
  match Kernel.stat(process) {
    :found(stat) => stat
    :refused(refusal) => fail refusal
    :timed_out | :canceled | :malformed => fail Refusal.unreadable
  }
}

spec fn is_read(call: CallOf<Kernel.stat>, process: Int, stat: Stat) -> Bool {
  call.args.process == process and call.result is some(:found(answer)) and answer == stat
}

pub spec fn names_parent(call: CallOf<Kernel.stat>, parent: Int) -> Bool {
  call.result is some(:found(stat)) and stat.parent == parent
}

pub spec fn is_up_and_down(
  reads: [CallOf<Kernel.stat>],
  caller: Int,
  top: Int,
  daemon: Int,
) -> Bool {
  height = reads.size / 2
  height > 0
    and reads.size == 2 * height
    and reads[0].args.process == caller
    and reads[height - 1].args.process == top
    and every up in 0..height {
      down = reads.size - 1 - up
      parent = if up == height - 1 { daemon } else { reads[up + 1].args.process }
      reads[down].args.process == reads[up].args.process
        and names_parent(reads[up], parent)
        and names_parent(reads[down], parent)
    }
}

// Decides from two readings of a chain, each of which is listed from the caller upward.
fn judge(daemon: Int, launched: [Int], caller: Int, first: [Stat], second: [Stat]) -> Lineage {
  claim succeeds == (first == second and leads_to_launched(daemon, launched, caller, first))
  claim if succeeds {
    result.caller == caller and result.launched == first[first.size - 1].process
  }

  top = first.last() else fail Refusal.stranger
  if first != second or first[0].process != caller { fail Refusal.changed }
  for i in 1..first.size {
    (child, parent) = (first[i - 1], first[i])
    if child.parent != parent.process or parent.started > child.started { fail Refusal.changed }
  }

  if top.parent != daemon or not launched.has(top.process) { fail Refusal.stranger }
  Lineage { caller, launched: top.process }
}

spec fn leads_to_launched(daemon: Int, launched: [Int], caller: Int, chain: [Stat]) -> Bool {
  chain.size > 0
    and chain[0].process == caller
    and launched.has(chain[chain.size - 1].process)
    and chain[chain.size - 1].parent == daemon
    and every i in 1..chain.size {
      chain[i].process == chain[i - 1].parent and chain[i].started <= chain[i - 1].started
    }
}

// A process's `group` isn't part of its Stat, which has to be the same in both reads of a trace.
// Family may move to another group at any time.
pub data StatLine { stat: Stat, group: Int }

// Parses /proc/PID/stat. The second field is a name in parentheses, which the process chooses. It
// can have spaces and parentheses of its own, so the other fields begin after the last one.
pub fn parse_stat(line: [u8]) -> StatLine? {
  (process, _) = line.cut(' ')
  (_, after_name) = line.cut_last(')')
  fields = (try after_name).words().list()
  stat = Stat {
    process: try process.to_int(),
    parent: try (try fields.get(1)).to_int(),
    started: try (try fields.get(19)).to_int(),
  }

  StatLine { stat, group: try (try fields.get(2)).to_int() }
}
