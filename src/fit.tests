import ./samples {
  asl, both_ways, bsl, english, meeting, one_way, person, spanish, tactile_asl, visit,
}

test "people who share a language need no team" { expect judge(visit(english, [])).passes() }

test "a pair needs a chain in both directions" {
  expect judge(visit(asl, [both_ways("Ana", asl, english)])).passes()

  report = judge(visit(asl, [one_way("Ana", english, asl)]))
  expect not report.passes() and report.unsupported() == [("Pat", "Doc")]
}

test "an ASL interpreter is no help with another signed language, or with tactile ASL" {
  report = judge(visit(each(bsl, tactile_asl), [both_ways("Ana", asl, english)]))
  expect report.unsupported() == [("Pat", "Doc"), ("Doc", "Pat")]
}

test "people who sign different languages need an interpreter" {
  expect not judge(meeting([person("Pat", asl), person("Kim", bsl)], [])).passes()
}

test "someone may express one language and understand another" {
  var booking = visit(asl, [both_ways("Ana", asl, english), one_way("Dee", asl, tactile_asl)])
  booking.participants[0].understands = [tactile_asl]
  expect judge(booking).routes.map(route => route.chain?.size) == [1, 2]

  booking.rules.max_relay = 1
  expect judge(booking).unsupported() == [("Doc", "Pat")]
}

test "an interpreter who isn't on the team isn't used" {
  report = judge(Booking { ..visit(asl, [both_ways("Ana", asl, english)]), team: [] })
  expect not report.passes() and report.set_aside.is_empty()
}

test "a declined interpreter isn't used, even between two other people" {
  var booking = visit(asl, [both_ways("Ana", asl, english)])
  booking.participants.push(person("Mum", english))
  booking.participants[2].declines = ["Ana"]
  booking.required_pairs = [("Pat", "Doc")]
  report = judge(booking)
  expect report.unsupported() == [("Pat", "Doc"), ("Doc", "Pat")]
  expect report.set_aside
    == [SetAside { interpreter: "Ana", declined_by: ["Mum"], missing_credentials: [] }]
}

test "a team passes if it can do without its declined member" {
  var booking = visit(asl, [both_ways("Ana", asl, english), both_ways("Bo", asl, english)])
  booking.participants[0].declines = ["Ana"]
  report = judge(booking)
  expect report.passes()
  expect report.routes.all(route => route.chain is some([link]) and link.interpreter == "Bo")
}

test "everyone in a relay needs all of the subject's credentials" {
  var booking = visit(bsl, [both_ways("Ana", asl, english), both_ways("Dee", asl, bsl)])
  booking.subject = "medical"
  booking.interpreters[0].credentials = ["medical", "certified"]
  booking.interpreters[1].credentials = ["certified", "legal"]
  report = judge(booking)
  expect not report.passes()
  expect report.set_aside
    == [SetAside { interpreter: "Dee", declined_by: [], missing_credentials: ["medical"] }]

  booking.interpreters[1].credentials.push("medical")
  expect judge(booking).passes()
}

test "a pair that isn't required is traced, but can't fail the team" {
  var booking = visit(asl, [both_ways("Ana", asl, english)])
  booking.participants.push(person("Mum", spanish))
  expect not judge(booking).passes()

  booking.required_pairs = [("Doc", "Pat")]
  report = judge(booking)
  expect report.passes() and report.unsupported().is_empty()
  expect report.routes.map(route => route.is_required) == [true, false, true, false, false, false]
}

test "a booking with a mistake gets no verdict" {
  expect judge(meeting([], [])) fails :too_few_participants
}
