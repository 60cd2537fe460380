// Words a report for the person who makes the booking.
import ./chains { Chain }
import ./fit { Report }
import ./names { Name }
import ./newcomers { Newcomer }
import ./routes { Change, Rest, Route }
import ./speaking { TooMuch }
import ./staffing { SetAside }
import ./suggestions { Lineup, Recruit, Suggestion, UnmetRequest }

pub fn describe(report: Report) -> Text {
  verdict = if report.passes() { "The team passes." } else { "The team does not pass." }
  unsupported = report.unsupported().map(((speaker, listener)) => "{speaker} to {listener}")
  overloaded = report.overloaded().map(name => "{name} needs a rest partner")

  "{verdict}\n"
    + section("Unsupported pairs", unsupported)
    + section("Overloaded interpreters", overloaded)
    + section("Too much at once", report.too_much.map(entry => too_much_line(entry)))
    + section("Set aside", report.set_aside.flat_map(member => set_aside_lines(member)))
    + (report.newcomer.map(newcomer => newcomer_section(newcomer)) else "")
    + section("Chains", report.routes.flat_map(route => route_lines(route)))
}

pub fn describe_suggestion(suggestion: Suggestion) -> Text {
  report = describe(suggestion.report)
  unmet = unmet_section(suggestion.unmet_requests)
  lineup = suggestion.lineup else {
    heading = "No team from this roster would pass. With everyone who may be booked:"
    return "{unmet}{heading}\n\n{report}"
  }

  members = lineup.proposed.map(name => if lineup.kept.has(name) {
    "keep {name}{who_asked(lineup.requested_by(name))}"
  } else {
    "release {name}"
  })

  lines = members + lineup.booked.flat_map(recruit => recruit_lines(lineup, recruit))
  listed = if lines.is_empty() { "nobody" } else { lines.join("\n  ") }
  "Suggested team:\n  {listed}\n\n{unmet}{report}"
}

fn recruit_lines(lineup: Lineup, recruit: Recruit) -> List<Text> {
  ["book {recruit.name}{who_asked(lineup.requested_by(recruit.name))}"]
    + recruit.stand_ins.map(name => "  or else {name}")
}

fn unmet_section(requests: [UnmetRequest]) -> Text {
  lines = requests.flat_map(unmet => {
    person = "{unmet.request.interpreter}{who_asked(unmet.request.requested_by)}"
    reasons(unmet.reasons).map(reason => "{person} {reason}")
  })

  if lines.is_empty() { "" } else { "Requests not met:\n  {lines.join("\n  ")}\n\n" }
}

fn who_asked(askers: [Name]) -> Text {
  if askers.is_empty() { "" } else { " (requested by {askers.join(", ")})" }
}

fn section(title: Str, lines: [Text]) -> Text {
  if lines.is_empty() { "" } else { "\n{title}:\n  {lines.join("\n  ")}\n" }
}

fn too_much_line(entry: TooMuch) -> Text {
  remark = entry.resting.map(name => " and {name} rests") else ""
  "while {entry.speaker} speaks{remark}"
}

fn set_aside_lines(member: SetAside) -> List<Text> {
  reasons(member).map(reason => "{member.interpreter} {reason}")
}

fn reasons(person: SetAside) -> List<Text> {
  presence: List<Text> = if person.is_participant { ["is a participant"] } else { [] }
  presence
    + person.declined_by.map(name => "is declined by {name}")
    + person.missing_credentials.map(name => "lacks the credential {name}")
}

fn newcomer_section(newcomer: Newcomer) -> Text {
  if not newcomer.is_possible() { return "\nOne more person would not be enough.\n" }

  title = if newcomer.needs_partner {
    "One more person would have no rest partner. Two would be enough, each with"
  } else {
    "One more person would need"
  }

  credentials = newcomer.credentials.map(name => "the credential {name}")
  directions = newcomer.needs.map(need => need.map(direction => "{direction}").join(", or "))
  section(title, credentials + directions)
}

fn route_lines(route: Route) -> List<Text> {
  remark = if route.is_required { "" } else { " (not required)" }
  heading = "{route.speaker} to {route.listener}{remark}: {chain_text(route.chain)}"
  [heading]
    + route.rests.map(rest => rest_line(rest))
    + route.changes.map(change => change_line(change))
}

fn rest_line(rest: Rest) -> Text { "  to relieve {rest.interpreter}: {chain_text(rest.relief)}" }

fn change_line(change: Change) -> Text {
  "  while {change.resting} rests: {chain_text(change.chain)}"
}

fn chain_text(found: Chain?) -> Text {
  chain = found else return "no qualified chain"
  if chain.is_empty() { return "understood directly" }
  chain.map(link => "{link.interpreter} ({link.direction})").join(", then ")
}
