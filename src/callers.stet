// Asks Linux who is at the other end of a connection.
import io
import net
import sockets
import unix
import ./ancestry { Lineage, Refusal, Stat }

pub port Callers {
  // `launched` has the process numbers of the programs that are running.
  identify(connection: net.Conn, launched: [Int]) within forever
    -> family(Lineage) | refused(Refusal)
    guarded claim if result is :family(lineage) { launched.has(lineage.launched) }
}

default Callers = Linux {}

type Linux {}

Linux is Callers {
  fn identify(self, connection: net.Conn, launched: [Int]) -> Callers.identify {
    lineage = ancestry.trace_caller(
      Process.pid(),
      launched,
      () => confirm_peer(connection),
      read_stat,
    ) catch refusal {
      return :refused(refusal)
    }

    :family(lineage)
  }
}

// A socket remembers the number of the process that connected it, even after that process has
// exited and another has the number. Only the socket's pidfd tells the two apart.
fn confirm_peer(connection: net.Conn) -> Int {
  claim if succeeds {
    any Sockets.peer_namespaces(_) returned :same(evidence) {
      evidence.confirmed_by_pidfd and evidence.process == result
    }
  }

  match Sockets.peer_namespaces(connection) {
    :same(evidence) if evidence.confirmed_by_pidfd => evidence.process
    :different => fail Refusal.sandboxed
    :failed(:closed) => fail Refusal.changed
    :failed(_) => fail Refusal.unreadable
    :same(_) | :unsupported => fail Refusal.unconfirmed
  }
}

fn read_stat(process: Int) -> Stat {
  line = io.read("/proc/{process}/stat") catch e {
    fail if e.reason is :missing { Refusal.changed } else { Refusal.unreadable }
  }

  ancestry.parse_stat(line) else fail Refusal.unreadable
}
