// Who gets in, and under which name.
import json
import net
import tasks
import server/scenarios { CommandResult, main_host, run_command }
import ../ancestry
import ../callers { Callers }
import ../main { FakeCallers, exchange, said, takeoff_line, with_daemon }

with scenarios, Callers = FakeCallers {}

// Calls as the program at `position`, and takes its time over the request.
fn slow_call(position: Int, delay: Duration) -> Text {
  main_host().run_function(() => {
    _ = tasks.sleep(1s * position)
    Callers.position = position
    connection = net.connect_at("club/socket") catch e { panic("{e}") }
    connection.add(takeoff_line.replace("t1", "from-{position}")) catch e { panic("{e}") }
    _ = tasks.sleep(delay)
    connection.add("\n") catch e { panic("{e}") }
    (connection.next() catch e { panic("{e}") } else []).utf8_lossy()
  })
}

test "an entry is stamped with the program that its caller descends from" {
  with_daemon(() => {
    expect exchange([takeoff_line, "\n"]).contains(`"entry":1,"program":"screen"`)
    Callers.position = 1
    expect exchange([takeoff_line, "\n"]).contains(`"entry":2,"program":"treasurer"`)
  })
}

test "two programs' calls that overlap keep their own stamps" {
  delays = each([2s, 2s], [4s, 2s])
  with_daemon(() => {
    replies = simulate(only: [], () => tasks.map_index(2, i => slow_call(i, delays[i])))
    expect replies[0].contains(`"program":"screen"`)
    expect replies[1].contains(`"program":"treasurer"`)

    listed = run_command("entries").stdout.lines()
    expect listed.size == 2
    expect listed.any(
      line => line.contains(`"screen","is_attended":true`) and line.contains("from-0")
    )
    expect listed.any(
      line => line.contains(`"treasurer","is_attended":false`) and line.contains("from-1")
    )
  })
}

test "a stranger is told why it's refused" {
  with_daemon(() => {
    Callers.position = none
    expect exchange([takeoff_line + "\n"]).contains(`"refused","reason":"the caller wasn't started`)
    Callers.position = 0
    expect exchange([takeoff_line + "\n"])
      .contains(`"entry":1,"program":"screen","is_repeat":false`)
  })
}

test "a caller whose ancestry can't be confirmed gets nothing in" {
  refusal = each(ancestry.Refusal.all)
  with_daemon(() => {
    Callers.identify.answer_next(:refused(refusal))
    status = if refusal is :unreadable { "try_again" } else { "refused" }
    expect exchange([takeoff_line + "\n"])
      == "\{\"status\":\"{status}\",\"reason\":\"{refusal.reason}\"}\n"
    expect run_command("entries") == CommandResult {}
  })
}

test "a request that's cut short or too long is refused" {
  with_daemon(() => {
    expect exchange([takeoff_line]).contains("has to end with a newline")
    expect exchange([" ".repeat(20_000)]).contains("too long")
  })
}

test "a second daemon doesn't start" {
  with_daemon(() => {
    expect run_command("--dir club serve programs.json")
      == CommandResult { exit_code: 1, stderr: "logbook: another daemon is using club\n" }
    expect exchange([takeoff_line + "\n"]).contains("recorded")
  })
}

test "the list of entries has who sent each one" {
  with_daemon(() => {
    _ = said("takeoff K8 2027-03-01T07:00 --id a")
    listed = json.parse(run_command("entries").stdout) catch e { panic("{e}") }
    expect listed.at("sender").json() == `{"program":"screen","is_attended":true,"process":77}`
    expect listed.at("action").json()
      == `{"type":"takeoff","glider":"K8","at":"2027-03-01T07:00:00.000Z"}`
  })
}
