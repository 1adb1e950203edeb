// An acknowledged entry is kept, and appears once, whatever fails and however it's retried.
import tasks
import server/scenarios {
  main_host, read_file_bytes, run_command, send_sigterm, set_disk_fault, start_command, wait,
  write_file,
}
import ../ancestry
import ../callers { Callers }
import ../main { FakeCallers, billed, form, said, screen, seen, times_listed, tow_at, with_daemon }

with scenarios, Callers = FakeCallers {}

test "callers that send the same entry at once share one number" {
  with_daemon(() => {
    replies =
      simulate(only: [], () => tasks.map_index(3, _ => said("takeoff K8 2027-03-01T07:00 --id a")))
    expect replies.all(reply => reply.starts_with("0 entry 1 "))
    expect replies.count(reply => reply.contains("already")) == 2
  })
}

test "the client waits for a daemon that's restarting" {
  with_daemon(() => {
    main_host().kill()
    process = start_command("takeoff K8 2027-03-01T07:00 --id a")
    wait(3s)
    main_host().start()
    expect process.wait_for_exit(10s) == 0
  })
}

test "the client tries again if its ancestry couldn't be read, and after no other refusal" {
  refusal = each(ancestry.Refusal.all)
  with_daemon(() => {
    Callers.identify.answer_next(:refused(refusal))
    exit_code = run_command("takeoff K8 2027-03-01T07:00 --id a").exit_code
    expect (exit_code, times_listed("a")) == if refusal is :unreadable { (0, 1) } else { (1, 0) }
  })
}

// A crash takes the launched program with it, so its client is a stranger to the next daemon.
test "a client that's orphaned by a crash doesn't call its recorded entry refused" {
  with_daemon(() => {
    // Killing the whole host would kill the client too, so this daemon is a command.
    main_host().kill()
    crashing = start_command("serve programs.json")
    wait(1s)

    set_disk_fault(:slow(2s))
    process = start_command("takeoff K8 2027-03-01T07:00 --id a")
    wait(1s)
    crashing.signal(:kill)
    set_disk_fault(:ok)
    Callers.position = none
    main_host().start()

    exit_code = process.wait_for_exit(10s)
    expect times_listed("a") == 1
    expect exit_code == 3
    expect process.stderr().contains("may be in the logbook, but now the caller wasn't started")
  })
}

test "a client that never reached the old daemon is plainly refused by the new one" {
  with_daemon(() => {
    main_host().kill()
    process = start_command("takeoff K8 2027-03-01T07:00 --id a")
    wait(3s)
    Callers.position = none
    main_host().start()
    expect process.wait_for_exit(10s) == 1 and times_listed("a") == 0
  })
}

test "a client that's shut out after it has sent its entry doesn't call that entry refused" {
  with_daemon(() => {
    set_disk_fault(:full)
    process = start_command("takeoff K8 2027-03-01T07:00 --id a")
    wait(1s)
    Net.connect.answer_next(:denied)
    expect process.wait_for_exit(10s) == 3
    expect process.stderr().contains("may be in the logbook, but now the caller isn't allowed")
  })
}

test "a full disk gets no acknowledgment, and the entry goes in once there's room" {
  with_daemon(() => {
    set_disk_fault(:full)
    expect said("takeoff K8 2027-03-01T07:00 --id a").starts_with("3 logbook: not confirmed")
    set_disk_fault(:ok)
    expect said("takeoff K8 2027-03-01T07:00 --id a") == "0 entry 1 recorded: K8's flight 1 is open"
  })
}

test "whatever fails, an acknowledged entry is kept, and a retry doesn't double it" {
  set_time_limit(120s)
  with_daemon(() => {
    sends = [
      ("a", "takeoff K8 2027-03-01T07:00 --id a"),
      ("b", "landing K8 2027-03-01T08:00 --id b"),
    ]
    codes = simulate(() => sends.map(((_, arguments)) => run_command(arguments).exit_code))
    wait(1s)
    for i, (id, arguments) in sends {
      if codes[i] == 0 { expect times_listed(id) == 1 }
      expect run_command(arguments).exit_code == 0
    }

    main_host().power_loss()
    expect times_listed("a") == 1 and times_listed("b") == 1

    // If the fault let the landing get in before its takeoff, it waits for a person.
    is_in_order = run_command("entries").stdout.lines()[0].contains("takeoff")
    expect run_command("sheet").exit_code == if is_in_order { 0 } else { 4 }
  })
}

test "whatever fails, an acknowledged withdrawal is kept once, and its tow isn't billed" {
  set_time_limit(120s)
  with_daemon(() => {
    _ = seen("takeoff", "10:00")
    _ = tow_at("10:01", "a")
    withdrawal = "withdraw 2 --id b --reason typo"
    code = simulate(() => run_command(withdrawal).exit_code)
    wait(1s)
    if code == 0 { expect times_listed("b") == 1 and billed() == [] }
    expect form(withdrawal).starts_with("0 entry 3 ")

    main_host().power_loss()
    expect times_listed("b") == 1 and billed() == []
  })
}

test "no command reads past a damaged entry, or changes its file" {
  command = each("sheet", "tows 2027-01-05 2027-01-05", "entries", "serve programs.json")
  with_daemon(() => {
    _ = screen("takeoff G-CKAB 2027-01-05T10:00 --id a")
    _ = seen("takeoff", "10:05")
    send_sigterm()
    wait(10s)
    saved = read_file_bytes("club/entries.0") else panic("the daemon made that file")
    damaged = saved.replace("G-CKAB", "D-CKAB")
    write_file("club/entries.0", damaged)

    result = run_command(command)
    expect result.exit_code == 1 and result.stdout == ""
    expect result.stderr.contains("journal is damaged")
    expect read_file_bytes("club/entries.0") == damaged
  })
}
