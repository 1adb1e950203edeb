// The event loop. It owns all of the daemon's state, and handles one event at a time.
import conns
import io
import json
import net
import serving
import sockets
import tasks
import ./ancestry
import ./callers { Callers }
import ./desk
import ./entries { Sender }
import ./journal { Journal }
import ./programs { Approved, Launcher }
import ./protocol { Reply, Why }

const limits = conns.Limits {
  max_unsent_bytes: 64 << 10,
  max_connections: 512,
  idle_timeout: 10s,
  write_timeout: 10s,
}

// A caller that has been let in, and as much of its request as has arrived.
data Call { sender: Sender, received: List<u8> = [] }

type Daemon {
  logbook: Journal,
  launcher: Launcher,
  connections: conns.Conns<Int>,
  calls: Map<Int, Call> = Map(),
  last_key: Int = 0,
}
  // A new connection can't inherit an earlier one's stamp, since it gets a key that's never been
  // used.
  claim every key, _ in @calls { key <= @last_key }

// Serves until the task is canceled, and then stops the programs.
pub fn run(folder: Path, approved: Approved) {
  tasks.cancel_when(() => serve(folder, approved), put_callers_first)
}

// Turns on the runtime's mode for servers. In that mode, log lines that nobody reads are dropped
// and counted, so a stalled log holds up no caller.
//
// The mode has a second effect, which the daemon doesn't want: any program that the same task
// starts gets a cut-down environment and PATH, and can't gain privileges, as by sudo. The club's
// programs have to run as they would by hand, so this has a task of its own, which starts nothing.
fn put_callers_first() {
  _serving = serving.begin()
  _ = tasks.sleep(forever)
}

fn serve(folder: Path, approved: Approved) {
  // The journal's lock comes first, so that a second daemon can't take over the socket.
  logbook = Journal.open(folder)
  listener = net.listen_at(protocol.socket_in(folder))
  var daemon = Daemon {
    logbook,
    launcher: Launcher.new(approved, io.real_path(folder)),
    connections: conns.Conns<Int>.new(limits),
  }

  Log.line("the logbook is open, with {daemon.logbook.book.entries.size} entries")
  while not tasks.is_canceled() {
    daemon.launcher.tend()
    while daemon.connections.next() is some(event) { daemon.handle(event) }
    tasks.cancel_when_with(
      edit daemon.launcher,
      () => daemon.connections.wait_and_accept([listener.id()]),
      (edit launcher) => launcher.wait(),
    )
  }

  daemon.launcher.stop_all()
}

fn Daemon.handle(edit self, take event: conns.Event<Int>) {
  // An entry has the stamp that was given to the connection that it came on.
  claim before desk.answer(_, sender, _) {
    old event is :data(key, _) and (old @calls).get(key)?.sender == sender
  }

  // A stamp never changes, and only a new connection that has been identified gets one.
  claim every key, call in @calls {
    (old @calls).get(key)?.sender == call.sender
      or (key > old @last_key
        and old event is :accepted(connection, _)
        and any Daemon.identify(_, asked) returned sender {
          identical(asked, connection)
            and sender == call.sender
            and any conns.Conns<Int>.add(_, added, kept) returned _ {
              added == key and identical(kept, connection)
            }
        })
  }

  match take event {
    :accepted(connection, _) => @accept(connection)
    :data(key, bytes) => @receive(key, bytes)
    :read_closed(key) => if @calls.has(key) { @refuse(key, "a request has to end with a newline") }
    :closed(key, _) => _ = @calls.swap_remove(key)
    :writable(_) => {}
  }
}

// A stranger gets its answer at once, and nothing that it sends is read.
fn Daemon.accept(edit self, take connection: net.Conn) {
  sender = @identify(connection) catch refusal {
    Log.line("refused {describe_peer(connection)}: {refusal.reason}")
    key = @keep(connection)
    why = Why { reason: refusal.reason }

    // A read can fail for reasons that pass, such as a shutdown.
    return @finish(key, if refusal is :unreadable { :try_again(why) } else { :refused(why) })
  }

  key = @keep(connection)
  @calls[key] = Call { sender }
}

fn Daemon.identify(self, connection: net.Conn) -> Sender {
  // The stamp has the name and the standing of the program that the caller was traced to.
  claim succeeds == Callers.identify returned :family(_)
  claim if succeeds {
    any Launcher.running returned running {
      any Callers.identify(asked, launched) returned :family(lineage) {
        identical(asked, connection)
          and launched == running.keys()
          and running.get(lineage.launched) is some(program)
          and result.program == program.name
          and result.is_attended == program.attended
          and result.process == lineage.caller
      }
    }
  }

  running = @launcher.running()
  lineage = match Callers.identify(connection, running.keys()) {
    :family(found) => found
    :refused(refusal) => fail refusal
    :timed_out | :canceled | :malformed => fail ancestry.Refusal.unreadable
  }

  program = running[lineage.launched]
  Sender { program: program.name, is_attended: program.attended, process: lineage.caller }
}

fn describe_peer(connection: net.Conn) -> LogLine {
  :known(peer) = Sockets.peer_credentials(connection) else return "an unknown process"
  "process {peer.process} of user {peer.user}"
}

fn Daemon.keep(edit self, take connection: net.Conn) -> Int {
  @last_key += 1
  if not @connections.add(@last_key, connection) {
    panic("a connection is only accepted if it fits")
  }

  @last_key
}

fn Daemon.receive(edit self, key: Int, bytes: [u8]) {
  edit call = @calls.get(key) else return  // It has had its reply.
  (part, rest) = bytes.cut('\n')
  call.received.extend(part)
  if call.received.size > protocol.max_line_bytes { return @refuse(key, "the request is too long") }
  if rest is not none {
    @finish(key, desk.answer(edit @logbook, call.sender, call.received))
  }
}

fn Daemon.refuse(edit self, key: Int, reason: Str) { @finish(key, :refused(Why { reason })) }

fn Daemon.finish(edit self, key: Int, reply: Reply) {
  _ = @calls.swap_remove(key)

  // If the caller has gone, it has to ask again.
  _ = @connections.send(key, "{json.encode(reply)}\n")
  @connections.close(key)
}
