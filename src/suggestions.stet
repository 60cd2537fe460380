// Suggests whom to book from the roster, and whom to release.
import ./bookings { Booking }
import ./choosing { fewest_to_book, names_at }
import ./fit { Report, judge }
import ./names { Name }
import ./staffing
import ./tryouts { Tryout }

pub data Suggestion {
  lineup: Lineup?,  // This is none if no team from the roster would pass.
  report: Report,   // It's for the suggested team, or else for the team with all who may be booked.
}

pub data Lineup {
  proposed: List<Name>,
  kept: List<Name>,       // These are in the order in which they were proposed.
  booked: List<Recruit>,  // These are in the roster's order.
}

// Someone to book. Any one of their stand-ins could take their place, if nobody else is swapped.
pub data Recruit { name: Name, stand_ins: List<Name> }

const max_stand_ins = 3

pub fn Lineup.team(self) -> List<Name> { @kept + @booked.map(recruit => recruit.name) }

pub fn Lineup.released(self) -> List<Name> { @proposed.filter(name => not @kept.has(name)) }

// Fails with a Mistake if the booking has no clear meaning.
pub fn suggest(booking: Booking) -> Suggestion {
  booking.validate()
  tryout = Tryout(booking)
  candidates = staffing.bookable(booking)
  chosen = fewest_to_book(tryout, candidates) else {
    everyone = booking.team + names_at(booking, candidates)
    return Suggestion { lineup: none, report: judge(Booking { ..booking, team: everyone }) }
  }

  booked = names_at(booking, chosen)
  kept = members_to_keep(tryout, booked)
  team = kept + booked
  others = names_at(booking, candidates.filter(at => not chosen.has(at)))
  lineup = Lineup {
    proposed: booking.team,
    kept,
    booked: booked.map(name => Recruit {
      name,
      stand_ins: stand_ins_for(tryout, team, name, others),
    }),
  }

  Suggestion { lineup, report: judge(Booking { ..booking, team }) }
}

// Releases each member whom the team can do without, from the last to the first.
fn members_to_keep(tryout: Tryout, booked: [Name]) -> List<Name> {
  var kept = copy tryout.booking.team
  for member in reverse tryout.booking.team {
    others = kept.filter(name => name != member)
    if tryout.passes(others + booked) { kept = others }
  }

  kept
}

fn stand_ins_for(tryout: Tryout, team: [Name], recruit: Name, others: [Name]) -> List<Name> {
  var found = List<Name>()
  for other in others {
    if found.size == max_stand_ins { break }
    if tryout.passes(team.map(name => if name == recruit { other } else { name })) {
      found.push(other)
    }
  }

  found
}
