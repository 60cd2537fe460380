#!/bin/sh
# Runs the built program on a long gathering of a host and 50 DeafBlind people. Each of those needs
# an interpreter of their own, and one more covers the rests. It has to pass in under ten seconds.
set -eu

# Calls a function on each number from 1 to a count, and joins what it prints with commas.
list() { for i in $(seq "$2"); do "$1" "$i"; done | paste -sd, -; }

english='"spoken English"' asl='"signed ASL"' tactile='"tactile ASL"'

guest() { echo "{\"name\": \"P$1\", \"expresses\": [$asl], \"understands\": [$tactile]}"; }

way() { echo "{\"from\": $1, \"to\": $2}"; }

ways="$(way "$english" "$tactile"), $(way "$asl" "$tactile"), $(way "$asl" "$english")"

interpreter() { echo "{\"name\": \"I$1\", \"directions\": [$ways]}"; }

member() { echo "\"I$1\""; }

# Takes max_relay, and then any options.
try() {
  cat > booking.json <<END
{
  "rules": {
    "subjects": {"general": []},
    "max_relay": $1,
    "solo_minutes": {"signed": 60, "spoken": 120, "tactile": 30}
  },
  "subject": "general",
  "minutes": 180,
  "participants": [
    {"name": "Host", "expresses": [$english], "understands": [$english]}, $(list guest 50)
  ],
  "interpreters": [$(list interpreter 51)],
  "team": [$(list member 51)]
}
END

  # The limit is on processor time, which a busy machine doesn't add to.
  shift
  (ulimit -t 10 && "$PROGRAM" "$@" booking.json > out)
  grep -qx 'The team passes.' out
  [ "$(grep -c '^    to relieve I[0-9]*: I' out)" = $((51 * 50)) ]
}

try 1
try 2
try 2 --suggest
