import random
import ./bookings { Interpreter }
import ./draws
import ./fit { judge }
import ./model
import ./samples { asl, both_ways, bsl, english, joined, meeting, one_way, person, spanish, visit }

fn advice(booking: Booking) -> Newcomer { judge(booking).newcomer else panic("the team passes") }

fn wanted(booking: Booking) -> List<Text> {
  advice(booking).needs.map(need => need.map(way => "{way.from.name}>{way.to.name}").join(" or "))
}

test "a team that passes needs nobody" { expect judge(visit(english, [])).newcomer is none }

test "the newcomer needs the subject's credentials, and only the missing direction" {
  ana = Interpreter { ..one_way("Ana", english, asl), credentials: ["certified", "medical"] }
  booking = Booking { ..visit(asl, [ana]), subject: "medical" }
  expect advice(booking).credentials == ["certified", "medical"]
  expect wanted(booking) == ["ASL>English"]
}

test "the newcomer may relay through the team, if the rules allow it" {
  var booking = visit(bsl, [both_ways(each("Ana", "newcomer"), asl, english)])
  expect wanted(booking) == ["BSL>English or BSL>ASL", "English>BSL or ASL>BSL"]

  booking.rules.max_relay = 1
  expect wanted(booking) == ["BSL>English", "English>BSL"]
}

test "an overloaded interpreter needs one partner" {
  booking = Booking { ..visit(asl, [both_ways("Ana", asl, english)]), minutes: 90 }
  expect wanted(booking) == ["ASL>English", "English>ASL"] and not advice(booking).needs_partner
}

test "one person isn't enough if they'd be overloaded in turn" {
  booking = Booking { ..visit(asl, []), minutes: 90 }
  expect wanted(booking) == ["ASL>English", "English>ASL"] and advice(booking).needs_partner
}

test "a direction that would overload the newcomer isn't offered if another will do" {
  team = [both_ways("Ana", asl, english), both_ways("Bo", asl, english)]
  booking = Booking { ..meeting([person("Pat", asl), person("Mum", spanish)], team), minutes: 90 }
  expect wanted(booking) == ["English>Spanish", "Spanish>English"]
  expect not advice(booking).needs_partner
}

test "two people who express the same language may each need a direction of their own" {
  pat = Participant { name: "Pat", expresses: [english], understands: [asl] }
  kim = Participant { name: "Kim", expresses: [english], understands: [bsl] }
  expect wanted(meeting([pat, kim], [])) == ["English>BSL", "English>ASL"]
}

fn fits(applicant: Interpreter, newcomer: Newcomer) -> Bool {
  newcomer.credentials.all(credential => applicant.credentials.has(credential))
    and newcomer.needs.all(need => need.any(direction => applicant.directions.has(direction)))
}

fn has_relay_between(booking: Booking, both: [Name]) -> Bool {
  judge(booking).routes.any(route => {
    used = route.rests.filter_map(rest => rest.relief) + [route.chain else []]
    used.any(chain => both.all(name => chain.any(link => link.interpreter == name)))
  })
}

test "by the model, an applicant mends the team exactly when they fit the description" {
  var rng = random.new(2), mended_by_one = 0, mended_by_two = 0, unfit = 0
  take_turns = each(false, true)
  for _ in 0..600 {
    booking = Booking { ..draws.random_booking(edit rng), take_turns }
    newcomer = judge(booking).newcomer else {
      expect model.passes(booking)
      continue
    }

    for percent in [15, 30, 50, 70, 100] {
      directions = draws.some_of(edit rng, draws.all_directions(), percent)
      credentials = draws.some_of<Name>(edit rng, ["certified", "medical"], 95)
      applicant = Interpreter { name: "New", directions, credentials }
      with_one = joined(booking, applicant)
      is_fit = fits(applicant, newcomer)
      if newcomer.needs_partner {
        expect not model.passes(with_one)
        with_two = joined(with_one, Interpreter { ..applicant, name: "Twin" })
        if is_fit {
          expect model.passes(with_two)
          mended_by_two += 1
        } else if model.passes(with_two) {
          // The description is of one person's work, so it leaves out relays between the two.
          expect has_relay_between(with_two, ["New", "Twin"])
        }
      } else {
        expect model.passes(with_one) == is_fit
        if is_fit { mended_by_one += 1 }
      }

      if not is_fit { unfit += 1 }
    }
  }

  expect mended_by_one > 100 and mended_by_two > 100 and unfit > 100
}
