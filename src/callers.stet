// Asks Linux who is at the other end of a connection.
import io
import net
import sockets
import unix
import ./ancestry { Kernel, Lineage, Refusal }

pub port Callers {
  // `launched` has the process numbers of the programs that are running.
  identify(connection: net.Conn, launched: [Int]) within forever
    -> family(Lineage) | refused(Refusal)
    guarded claim if result is :family(lineage) { launched.has(lineage.launched) }
}

default Callers = Linux {}

type Linux {}

Linux is Callers {
  fn identify(self, connection: net.Conn, launched: [Int]) -> Callers.identify {
    claim before ancestry.trace_caller(daemon, children) {
      Process.pid returned daemon and children == launched
    }

    claim before Sockets.peer_namespaces(asked) { identical(asked, connection) }
    claim if result is :family(lineage) { ancestry.trace_caller returned lineage }

    with Kernel = Peer { connection } {
      :family(ancestry.trace_caller(Process.pid(), launched) catch refusal {
        return :refused(refusal)
      })
    }
  }
}

type Peer { connection: read net.Conn }

Peer is Kernel {
  // A socket remembers the number of the process that connected it, even after that process has
  // exited and another has the number. Only the socket's pidfd tells the two apart.
  fn caller(self) -> Int fails Refusal {
    claim if succeeds {
      any Sockets.peer_namespaces(_) returned :same(evidence) {
        evidence.confirmed_by_pidfd and evidence.process == result
      }
    }

    // `unreadable` asks for a retry, so it's never the answer to a denial, which won't pass.
    claim if fails Refusal.unreadable { Sockets.peer_namespaces never returned :failed(:denied) }

    match Sockets.peer_namespaces(@connection) {
      :same(evidence) if evidence.confirmed_by_pidfd => evidence.process
      :different => fail Refusal.sandboxed
      :failed(:closed) => fail Refusal.changed
      :failed(:denied) => fail Refusal.forbidden
      :failed(_) => fail Refusal.unreadable
      :same(_) | :unsupported => fail Refusal.unconfirmed
    }
  }

  fn stat(self, process: Int) -> Kernel.stat {
    // The same goes for a /proc that's closed to other users.
    claim if result is :refused(:unreadable) {
      every io.read(_) failed e { e.reason is not :denied }
    }

    line = io.read("/proc/{process}/stat") catch e {
      return :refused(match e.reason {
        :missing => :changed
        :denied => :forbidden
        else => :unreadable
      })
    }

    :found(ancestry.parse_stat(line)?.stat else return :refused(:unreadable))
  }
}
