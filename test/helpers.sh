# What the scripts that make large bookings share. Without a #! line, it isn't run as a test.

# Calls a function on each number from 1 to a count, and joins what it prints with commas.
list() { for i in $(seq "$2"); do "$1" "$i"; done | paste -sd, -; }

member() { echo "\"I$1\""; }

# Writes booking.json. Takes max_relay, the minutes, the items of the participants, the interpreters
# and the team, and then take_turns unless it's false.
write_booking() {
  cat > booking.json <<END
{
  "rules": {
    "subjects": {"general": []},
    "max_relay": $1,
    "solo_minutes": {"signed": 60, "spoken": 120, "tactile": 30}
  },
  "subject": "general",
  "minutes": $2,
  "participants": [$3],
  "interpreters": [$4],
  "team": [$5],
  "take_turns": ${6:-false}
}
END
}
