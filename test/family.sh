#!/bin/sh
# Tries the built program, $PROGRAM, on real processes: who gets in, and under which name.
set -eu
export TZ=UTC

# wait_for TEST...: waits up to twenty seconds for the test to pass.
wait_for() {
  for _ in $(seq 200); do
    if "$@"; then return; fi
    sleep 0.1
  done
  echo "still not true: $*"
  exit 1
}

expect_text() {
  wait_for test -e "$1"
  grep -qF -- "$2" "$1" || { echo "expected '$2' in $1, but got: $(cat "$1")"; exit 1; }
}

is_gone() { ! grep -qs '^State:.[^Z]' "/proc/$1/status"; }

# send NAME ARGUMENT...: runs the client, and leaves its output and exit code in NAME.out.
cat > send <<'END'
#!/bin/sh
name=$1; shift
"$PROGRAM" "$@" --id "$name" > "$name.new" 2>&1
echo "exit $?" >> "$name.new"
mv "$name.new" "$name.out"
END

cat > screen <<'END'
#!/bin/sh
echo $$ > screen.pid
./send child takeoff K8 2020-05-01T10:00

# A descendant in a session of its own, under a name that imitates the fields of /proc/PID/stat.
cp /bin/sh 'x) S 1 (y'
setsid -w './x) S 1 (y' -c 'sh -c "./send deep takeoff K13 2020-05-01T10:05; true"; true'

# The helper's parent has exited by the time that it calls.
(sh -c 'until [ -e orphaned ]; do sleep 0.1; done; ./send orphan takeoff LS4 2020-05-01T10:10' &)
touch orphaned
exec sleep 60
END

cat > tow <<'END'
#!/bin/sh
until [ -e orphan.out ]; do sleep 0.1; done
./send landing landing K8 2020-05-01T10:30
./send withdrawal withdraw 2 --reason 'not a person'

# This helper outlives the program.
(while [ -e "/proc/$$" ]; do sleep 0.1; done; ./send leftover landing K13 2020-05-01T11:00) &
END
chmod +x send screen tow

cat > programs.json <<'END'
{"programs": [
  {"name": "screen", "command": ["./screen"], "attended": true},
  {"name": "tow", "command": ["./tow"]}
]}
END

"$PROGRAM" --dir club serve programs.json 2> daemon.log &
daemon=$!
trap 'kill $daemon 2> /dev/null || true' EXIT

expect_text child.out "entry 1 recorded"
expect_text deep.out "entry 2 recorded"
expect_text orphan.out "refused: the caller wasn't started by this daemon"
expect_text landing.out "K8's flight 1 has landed"
expect_text withdrawal.out "refused: only an attended program"
expect_text leftover.out "refused: the caller wasn't started by this daemon"

# The forgotten script has the same user, folder and variables.
export LOGBOOK_DIR="$PWD/club"
./send stranger landing K13 2020-05-01T11:00
expect_text stranger.out "refused: the caller wasn't started by this daemon"
expect_text stranger.out "exit 1"
expect_text daemon.log "refused process"

test "$("$PROGRAM" entries | cut -d '"' -f 8 | xargs)" = "screen screen tow"

if "$PROGRAM" serve programs.json 2> second.out; then echo "a second daemon started"; exit 1; fi
expect_text second.out "another daemon is using"

kill -TERM $daemon
wait $daemon
trap - EXIT
wait_for is_gone "$(cat screen.pid)"

code=0
"$PROGRAM" sheet 2020-05-01 > sheet.out 2> /dev/null || code=$?
test $code = 4
grep -A 2 UNACCOUNTED sheet.out | grep -q '^2  *K13 '
expect_text sheet.out "K8      1       0:30"
