// Words a report for the person who makes the booking.
import ./chains { Link }
import ./fit { Report }
import ./routes { Route }
import ./staffing { SetAside }

pub fn describe(report: Report) -> Text {
  verdict = if report.passes() { "The team passes." } else { "The team does not pass." }
  unsupported = report.unsupported().map(((speaker, listener)) => "{speaker} to {listener}")

  "{verdict}\n"
    + section("Unsupported pairs", unsupported)
    + section("Set aside", report.set_aside.flat_map(member => set_aside_lines(member)))
    + section("Chains", report.routes.map(route => route_line(route)))
}

fn section(title: Str, lines: [Text]) -> Text {
  if lines.is_empty() { "" } else { "\n{title}:\n  {lines.join("\n  ")}\n" }
}

fn set_aside_lines(member: SetAside) -> List<Text> {
  member.declined_by.map(name => "{member.interpreter} is declined by {name}")
    + member.missing_credentials.map(name => "{member.interpreter} lacks the credential {name}")
}

fn route_line(route: Route) -> Text {
  remark = if route.is_required { "" } else { " (not required)" }
  way = if route.chain is some(chain) { chain_text(chain) } else { "no qualified chain" }
  "{route.speaker} to {route.listener}{remark}: {way}"
}

fn chain_text(chain: [Link]) -> Text {
  if chain.is_empty() { return "understood directly" }
  chain.map(link => "{link.interpreter} ({link.direction})").join(", then ")
}
