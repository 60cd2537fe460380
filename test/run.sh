#!/bin/sh
# Tests the output and exit codes of the built program, $PROGRAM. It runs in an empty folder.
set -eu

# Runs a command, saves what it prints in the files out and err, and checks its exit code.
expect_exit() {
  expected_code=$1
  shift
  code=0
  "$@" > out 2> err || code=$?
  if [ "$code" != "$expected_code" ]; then
    echo "$*: expected exit code $expected_code, but got $code: $(cat err)"
    exit 1
  fi
}

expect_text() {
  grep -qF -- "$2" "$1" || { echo "expected '$2' in $1, but got: $(cat "$1")"; exit 1; }
}

cat > booking.json <<'END'
{
  "rules": {
    "subjects": {"general": []},
    "max_relay": 2,
    "solo_minutes": {"signed": 60, "spoken": 120, "tactile": 30}
  },
  "subject": "general",
  "minutes": 45,
  "participants": [
    {"name": "Pat", "expresses": ["spoken English"], "understands": ["signed ASL"]},
    {"name": "Doc", "expresses": ["spoken English"], "understands": ["spoken English"]},
    {"name": "Mum", "expresses": ["spoken Spanish"], "understands": ["spoken Spanish"]}
  ],
  "required_pairs": [["Pat", "Doc"]],
  "interpreters": [{"name": "Ana", "directions": [{"from": "spoken English", "to": "signed ASL"}]}],
  "team": ["Ana"]
}
END

expect_exit 0 "$PROGRAM" booking.json
expect_text out 'The team passes.'
expect_text out 'Pat to Doc: understood directly'
expect_text out 'Mum to Pat (not required): no qualified chain'

sed 's/"to": "signed ASL"/"to": "signed BSL"/' booking.json > other.json
expect_exit 1 "$PROGRAM" < other.json
expect_text out 'Doc to Pat: no qualified chain'

expect_exit 2 "$PROGRAM" missing
expect_text err 'no such file or folder'

# A report that's lost gives neither verdict's code, whether the team passes or not.
without_output() { "$PROGRAM" "$1" >&-; }
to_full_disk() { "$PROGRAM" "$1" > /dev/full; }

for file in booking.json other.json; do
  expect_exit 3 without_output "$file"
  expect_text err 'the report is incomplete'
  if [ -c /dev/full ]; then
    expect_exit 3 to_full_disk "$file"
    expect_text err 'the disk is full'
  fi
done

# The reader closes its end of the pipe before it lets the program have the booking.
to_closed_pipe() {
  mkfifo input
  { "$PROGRAM" < input && echo 0 > status || echo $? > status; } | { exec <&-; cat "$1" > input; }
  return "$(cat status)"
}

expect_exit 3 to_closed_pipe booking.json
expect_text err 'the report is incomplete'

expect_exit 2 "$PROGRAM" --nonsense
expect_text err 'unknown option'

expect_exit 0 "$PROGRAM" --help
expect_text out usage
