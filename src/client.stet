// Sends one request to the daemon.
import error
import json
import net
import streams
import tasks
import zone { Zone }
import ./entries { Request }
import ./protocol { Reply, Why }

const retry_delay = 200ms

const shut_out =
  "the caller isn't allowed to open the logbook's socket, as with another user's process"

// Tries until the daemon has recorded or refused the request, or until `patience` runs out.
pub fn send(folder: Path, request: Request, patience: Duration) -> Reply {
  // Every try is the same request. Only the daemon can say that it's recorded, or that it's refused
  // once it has been sent.
  claim before ask(_, sent) { sent == request }
  claim result is :try_again(_) or ask returned result or (result is :refused(_) and is_shut_out())

  // The harm: "refused" means that none of these tries is in the book. The daemon only vouches for
  // the one that it answers, so no other may have been sent.
  claim if result is :refused(_) { net.Conn.add.calls.size <= 1 }

  // A denial won't pass, so a caller that's shut out before it has sent anything is refused.
  claim if is_shut_out() { result is :refused(_) }

  socket = protocol.socket_in(folder)
  deadline = Clock.monotonic() + patience
  var times_sent = 0
  loop {
    invariant times_sent == ask.calls.size and not is_shut_out()

    was_sent_before = times_sent > 0
    reply = tasks.limit_waits(deadline - Clock.monotonic(), () => {
      connection = net.connect_at(socket) catch error.Error { cause: :denied, .. } {
        return :refused(Why { reason: shut_out })
      }

      times_sent += 1
      ask(connection, request)
    }) catch e {
      :try_again(Why { reason: "no answer from the daemon: {e}" })
    }

    // A daemon that has restarted refuses the old one's family, whatever the old one saved.
    if reply is :refused(why) and was_sent_before {
      return :try_again(Why {
        reason: "an earlier try may be in the logbook, but now {why.reason}",
      })
    }

    if reply is not :try_again(_) or Clock.monotonic() + retry_delay >= deadline { return reply }
    if tasks.sleep(retry_delay) is not :woke { return reply }
  }
}

spec fn is_shut_out() -> Bool {
  net.connect_at failed error.Error { cause: :denied, .. } and not ask called
}

fn ask(connection: net.Conn, request: Request) -> Reply {
  connection.add("{json.encode(request)}\n")
  var lines = streams.LineReader.new(protocol.max_line_bytes)
  if not connection.next_line(edit lines) { fail error.other("it hung up") }
  json.decode<Reply>(lines.line())
}

pub table BadTime | reason: Str {
  unreadable      | "a time is written as 2027-03-01T14:05 or 2027-03-01T14:05:00+01:00"
  clock_change    | "the clocks changed around that time, so write it with its offset"
}

// A time with no offset is local. It needs its date, or a landing that was retried the next day
// could close that day's flight.
pub fn read_time(text: Str, local: Zone) -> Moment {
  parsed = zone.parse_iso8601(text) else fail BadTime.unreadable
  if not text.contains(":") { fail BadTime.unreadable }  // ISO 8601 would read 14.30 as 14:18.
  :unique(moment) = parsed.moment_in(local) else fail BadTime.clock_change
  moment
}
