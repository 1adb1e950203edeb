// What the proof of ancestry assumes of Linux, and why a recycled number can't fool a trace.
// None of this runs.
//
// Time is counted in the daemon's questions. The caller is confirmed at 0, the reads of /proc are
// at 1, 2 and so on, and the caller is confirmed again after the last. Between two questions, any
// number of processes may exit, be orphaned, or start with a number that has just come free.
import ./ancestry { Kernel }

// A process, which has its number from `born` until just before `gone`. `family` is the truth that
// the daemon is trying to find out: the launched program that it is or descends from.
pub data Life { number: Int, born: Int, gone: Int, family: Int? }

// The process that a read really reached, and its parent at that moment.
pub data Sighting { process: Life, parent: Life }

// What really happened during one trace. There's a sighting for each read.
pub data History { caller: Life, sightings: List<Sighting> }

spec fn Life.is_alive(self, time: Int) -> Bool { @born <= time < @gone }

// Whether Linux could have given these answers, if this is what happened.
pub spec fn History.explains(
  self,
  caller: Int,
  reads: [CallOf<Kernel.stat>],
  launched: [Int],
) -> Bool {
  // The pidfd only confirms a caller that still has its number.
  @caller.number == caller
    and @caller.is_alive(0)
    and @caller.is_alive(reads.size + 1)
    and @sightings.size == reads.size
    and every i, seen in @sightings {
      // A read reaches the one process that has the number then, and names its parent then.
      seen.process.number == reads[i].args.process
        and ancestry.names_parent(reads[i], seen.parent.number)
        and seen.process.is_alive(i + 1)
        and seen.parent.is_alive(i + 1)
        and is_only_holder(seen.process, @caller, i + 1)
        and (every other in @sightings {
          is_only_holder(seen.process, other.process, i + 1)
            and is_only_holder(seen.process, other.parent, i + 1)
        })
        // An orphan is only adopted by one of its ancestors. So a parent is never the younger, and
        // nobody gets into a family by adoption.
        and seen.parent.born <= seen.process.born
        and (seen.parent.family is none or seen.process.family == seen.parent.family)
        // A launched program keeps its number until the daemon reaps it.
        and (not launched.has(seen.process.number) or seen.process.family == seen.process.number)
    }
}

spec fn is_only_holder(one: Life, other: Life, time: Int) -> Bool {
  other == one or other.number != one.number or not other.is_alive(time)
}

// The process that's read `step` places up the chain lives until it's read again on the way down,
// and if it's of some family, then so is the caller.
pub proof fn chain_is_real(
  history: History,
  reads: [CallOf<Kernel.stat>],
  launched: [Int],
  lineage: ancestry.Lineage,
  daemon: Int,
  step: Int,
) {
  require ancestry.is_up_and_down(reads, lineage.caller, lineage.launched, daemon)
  require history.explains(lineage.caller, reads, launched)
  require 0 <= step < reads.size / 2
  decreases step

  claim history.sightings[step].process.is_alive(reads.size - step)
  claim if history.sightings[step].process.family is some(family) {
    history.caller.family == family
  }

  if step > 0 {
    chain_is_real(history, reads, launched, lineage, daemon, step - 1)

    // The child's second read reaches the same child. The parent that it names is no younger, and
    // still alive, so it's the process that had that number on the way up.
    again = history.sightings[reads.size - step]
    prove again.process == history.sightings[step - 1].process
      and again.parent == history.sightings[step].process
  }
}

// Assumptions that nothing could meet would prove anything. These allow the very case that's
// feared: the stranger 10 calls, its parent 9 exits, and a child of the launched program 3 gets
// that number. Only the last read gives it away, by naming 1 as the parent.
pub proof fn recycling_is_allowed(reads: [CallOf<Kernel.stat>]) {
  require reads.size == 6
  require every i, (process, parent) in [(10, 9), (9, 3), (3, 2), (3, 2), (9, 3), (10, 1)] {
    reads[i].args.process == process and ancestry.names_parent(reads[i], parent)
  }

  spec init = Life { number: 1, born: 0, gone: 8, family: none }
  spec daemon = Life { ..init, number: 2 }
  spec program = Life { ..init, number: 3, family: 3 }
  spec stranger = Life { ..init, number: 10 }
  spec first_nine = Life { ..init, number: 9, gone: 2 }
  spec second_nine = Life { ..program, number: 9, born: 2 }
  claim History {
    caller: stranger,
    sightings: [
      Sighting { process: stranger, parent: first_nine },
      Sighting { process: second_nine, parent: program },
      Sighting { process: program, parent: daemon },
      Sighting { process: program, parent: daemon },
      Sighting { process: second_nine, parent: program },
      Sighting { process: stranger, parent: init },
    ],
  }.explains(10, reads, [3])
}
