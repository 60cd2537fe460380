import ./bookings { Minutes }
import ./samples { asl, both_ways, bsl, english, spanish, visit }

fn route_quotas_for(minutes: Minutes, roster: [Interpreter]) -> RouteQuotas {
  RouteQuotas(Tryout(Booking { ..visit(asl, roster), team: [], minutes }))
}

// Gives a quota's size, and who counts toward it.
fn worded(quota: Quota, roster: [Interpreter]) -> Text {
  positions: List<Size> = List.filled_by(roster.size, at => at)
  "{quota.size} of {positions.filter(at => quota.has(at)).map(at => roster[at].name).join(" ")}"
}

fn beside_first(minutes: Minutes, roster: [Interpreter]) -> List<Text> {
  var for_routes = route_quotas_for(minutes, roster)
  for_routes.beside(roster[0]).map(quota => worded(quota, roster))
}

fn with_both_halves(name: Name) -> Interpreter {
  halves = [both_ways(name, asl, spanish), both_ways(name, spanish, english)]
  Interpreter { name, directions: halves.flat_map(half => half.directions) }
}

test "someone who's out of a relay's reach counts toward no quota" {
  roster = [
    both_ways("Ana", asl, bsl),
    both_ways("Bo", asl, english),
    both_ways("Cy", bsl, spanish),
    both_ways("Dee", spanish, english),
  ]
  expect route_quotas_for(90, roster).for_any_team().map(quota => worded(quota, roster))
    == ["2 of Bo"]
}

test "someone who could be a whole chain has no quotas beside them" {
  expect beside_first(180, [both_ways("Ana", asl, english), both_ways("Bo", asl, english)]) == []
}

test "someone who needs a relay needs a colleague who joins them, or who takes their place" {
  roster = [
    both_ways("Ana", asl, spanish),
    both_ways("Bo", spanish, english),
    both_ways("Cy", bsl, english),
    both_ways("Dee", asl, english),
  ]
  expect beside_first(30, roster) == ["1 of Bo Dee"]
  expect beside_first(180, roster) == ["2 of Bo Dee"]

  // Bo's work is light, but Bo couldn't cover Ana's rest.
  expect beside_first(90, roster) == ["2 of Bo Dee"]
}

test "one colleague will do if they could cover the person's rest, and do light work in their own" {
  expect beside_first(90, [both_ways("Ana", asl, spanish), with_both_halves("Bo")]) == ["1 of Bo"]
}

test "someone who has both halves of a relay doesn't count as their own colleague" {
  expect beside_first(30, [with_both_halves("Ana"), both_ways("Bo", asl, english)]) == ["1 of Bo"]
}
