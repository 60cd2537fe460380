// Suggests whom to book from the roster, and whom to release.
part proofs/suggestions

import ./bookings { Booking }
import ./choosing {
  are_names_at, can_add, fewest_to_book, is_drawn_from, more_suffice, names_at, suffices,
  whole_team_decides,
}
import ./fit { Report, judge }
import ./names { Name }
import ./promises { is_participant }
import ./soundness { are_told_apart, has_mistake, is_sound }
import ./staffing { SetAside, are_all_set_aside, gives_reasons }
import ./teams {
  are_bookable, is_bookable, is_eligible, is_requested, may_be_booked, more_still_work, must_come,
  works_with,
}
import ./tryouts { Tryout }

pub data Suggestion {
  lineup: Lineup?,  // This is none if no team from the roster would pass.
  report: Report,  // It's for the suggested team, or else for the team with all who may be booked.
  unmet_requests: List<UnmetRequest> = [],  // These are in the roster's order.
}

pub data Lineup {
  proposed: List<Name>,
  kept: List<Name>,       // These are in the order in which they were proposed.
  booked: List<Recruit>,  // These are in the roster's order.
  // These are for those who are kept or booked, in the roster's order.
  requests: List<Request> = [],
}

// Someone to book. Any one of their stand-ins could take their place, if nobody else is swapped.
pub data Recruit { name: Name, stand_ins: List<Name> }

// Someone who comes because they were asked for. Who asked is in the order of the participants.
pub data Request { interpreter: Name, requested_by: List<Name> }

// Someone who was asked for, but may not work.
pub data UnmetRequest { request: Request, reasons: SetAside }

const max_stand_ins = 3

pub fn Lineup.team(self) -> List<Name> { @kept + @booked.map(recruit => recruit.name) }

pub fn Lineup.released(self) -> List<Name> { @proposed.filter(name => not @kept.has(name)) }

// Lists who asked for this member of the suggested team. It's empty for anyone else.
pub fn Lineup.requested_by(self, name: Name) -> List<Name> {
  @requests.first_where(request => request.interpreter == name)?.requested_by else []
}

// Fails with a Mistake if the booking has no clear meaning.
pub fn suggest(booking: Booking) -> Suggestion {
  // It answers or refuses just as `judge` does.
  claim succeeds == is_sound(booking)
  claim if fails mistake { has_mistake(booking, mistake) }
  claim terminates
  claim never panics except ["deep recursion"]

  // The report passes just when a team is suggested.
  claim if succeeds { result.report.passes() == (result.lineup is not none) }

  // A suggested team passes, also with any one stand-in, and has nobody who may not work.
  claim if succeeds and result.lineup is some(lineup) { is_right_lineup(booking, lineup) }

  // Nobody who has come to take part is kept, booked or named as a stand-in.
  claim if succeeds and result.lineup is some(lineup) { has_no_participant(booking, lineup) }

  // It has everyone who's requested and may work, and none of them has a stand-in.
  claim if succeeds and result.lineup is some(lineup) { meets_requests(booking, lineup) }

  // It says who asked for each of those, and names nobody who didn't.
  claim if succeeds and result.lineup is some(lineup) { says_who_asked(booking, lineup.requests) }

  // It lists just those who are requested and may not work, with who asked and the true reasons.
  claim if succeeds { are_all_unmet(booking, result.unmet_requests) }

  // No request goes unanswered, or gets two answers.
  claim if succeeds and result.lineup is some(lineup) {
    every name: Name {
      if is_requested(booking, name) {
        is_on_team(lineup, name) != is_listed(result.unmet_requests, name)
      }
    }
  }

  // If any team from the roster would pass then one is suggested, and none has fewer new people
  // whom nobody asked for.
  claim if succeeds {
    every team: List<Name> {
      if is_from_roster(booking, team) and works_with(booking, team) {
        result.lineup is some(lineup)
          and further_in(booking, lineup.booked.map(recruit => recruit.name))
            <= further_in(booking, team)
      }
    }
  }

  booking.validate()
  tryout = Tryout(booking)
  (requested, set_aside) = staffing.requested(booking)
  unmet_requests = unmet_requests_for(booking, set_aside)
  candidates = staffing.bookable(booking)
  proof roster_has_no_repeats(booking)
  chosen = whom_to_book(tryout, requested, candidates) else {
    everyone = booking.team + names_at(booking, candidates)
    proof additions_are_distinct(booking, booking.team, candidates, everyone)
    return Suggestion { lineup: none, report: report_for(booking, everyone), unmet_requests }
  }

  lineup = lineup_for(tryout, requested, candidates, chosen)
  Suggestion { report: report_for(booking, lineup.team()), lineup, unmet_requests }
}

pub spec fn is_right_lineup(booking: Booking, lineup: Lineup) -> Bool {
  lineup.proposed == booking.team
    and (every name in lineup.kept { booking.team.has(name) and is_eligible(booking, name) })
    and (every recruit in lineup.booked { may_be_booked(booking, recruit.name) })
    and any team: List<Name> {
      team == lineup.kept + lineup.booked.map(recruit => recruit.name)
        and works_with(booking, team)
        and (every member in lineup.kept {
          is_requested(booking, member) or is_needed(booking, team, member)
        })
        and every recruit in lineup.booked {
          every name in recruit.stand_ins {
            may_be_booked(booking, name)
              and not team.has(name)
              and can_stand_in(booking, team, recruit.name, name)
          }
        }
    }
}

pub spec fn has_no_participant(booking: Booking, lineup: Lineup) -> Bool {
  (every name in lineup.kept { not is_participant(booking, name) })
    and every recruit in lineup.booked {
      not is_participant(booking, recruit.name)
        and every name in recruit.stand_ins { not is_participant(booking, name) }
    }
}

pub spec fn is_on_team(lineup: Lineup, name: Name) -> Bool {
  lineup.kept.has(name) or any recruit in lineup.booked { recruit.name == name }
}

pub spec fn meets_requests(booking: Booking, lineup: Lineup) -> Bool {
  (every name: Name {
    if must_come(booking, name) { is_on_team(lineup, name) }
  })
    and every recruit in lineup.booked {
      if is_requested(booking, recruit.name) { recruit.stand_ins.is_empty() }
    }
}

pub spec fn says_who_asked(booking: Booking, requests: [Request]) -> Bool {
  (every name: Name {
    must_come(booking, name) == any request in requests { request.interpreter == name }
  }) and every request in requests { names_who_asked(booking, request) }
}

spec fn names_who_asked(booking: Booking, request: Request) -> Bool {
  every name: Name {
    request.requested_by.has(name) == any participant in booking.participants {
      participant.name == name and participant.requests.has(request.interpreter)
    }
  }
}

pub spec fn are_all_unmet(booking: Booking, entries: [UnmetRequest]) -> Bool {
  (every name: Name {
    is_listed(entries, name) == (is_requested(booking, name) and not is_eligible(booking, name))
  }) and every entry in entries { is_explained(booking, entry) }
}

pub spec fn is_listed(entries: [UnmetRequest], name: Name) -> Bool {
  any entry in entries { entry.request.interpreter == name }
}

spec fn is_explained(booking: Booking, entry: UnmetRequest) -> Bool {
  names_who_asked(booking, entry.request) and any interpreter in booking.interpreters {
    interpreter.name == entry.request.interpreter
      and gives_reasons(booking, interpreter, entry.reasons)
  }
}

// No part of the team would pass without this member.
spec fn is_needed(booking: Booking, team: [Name], member: Name) -> Bool {
  every others: List<Name> {
    if every name in others { team.has(name) and name != member } {
      not works_with(booking, others)
    }
  }
}

spec fn can_stand_in(booking: Booking, team: List<Name>, recruit: Name, stand_in: Name) -> Bool {
  works_with(booking, team.map(name => if name == recruit { stand_in } else { name }))
}

spec fn is_from_roster(booking: Booking, team: [Name]) -> Bool {
  every name in team { booking.team.has(name) or may_be_booked(booking, name) }
}

// Counts those who are neither proposed nor requested.
spec fn further_in(booking: Booking, team: [Name]) -> Int {
  team.count(name => not booking.team.has(name) and not is_requested(booking, name))
}

fn report_for(booking: Booking, team: List<Name>) -> Report {
  proved require is_sound(booking), is_from_roster(booking, team), team.all_distinct(name => name)
  claim succeeds and result.passes() == works_with(booking, team)

  proof team_is_sound(booking, Booking { ..booking, team })
  judge(Booking { ..booking, team })
}

// Chooses the candidates who are requested, and the fewest others who make the team pass.
fn whom_to_book(tryout: Tryout, requested: [Name], candidates: [Size]) -> List<Size>? {
  spec booking = tryout.booking
  proved require is_sound(booking), are_bookable(booking, candidates)
  proved require every name: Name { requested.has(name) == must_come(booking, name) }
  proved require every at in 0..booking.interpreters.size {
    if is_bookable(booking, at) { candidates.has(at) }
  }

  claim if result is some(chosen) {
    are_bookable(booking, chosen)
      and suffices(booking, chosen)
      and has_all_requested(booking, chosen)
  }

  claim every team: List<Name> {
    if is_from_roster(booking, team) and works_with(booking, team) {
      result is some(chosen)
        and further_in(booking, chosen.map(at => booking.interpreters[at].name))
          <= further_in(booking, team)
    }
  }

  roster = tryout.booking.interpreters

  // The claim that `suggest` never panics needs this.
  prove every at in candidates { at < roster.size }
  invited = candidates.filter(at => requested.has(roster[at].name))
  others = candidates.filter(at => not invited.has(at))
  proof roster_has_no_repeats(booking)
  proof teams_are_choices(booking, invited, others)
  further = try fewest_to_book(tryout, invited, others)
  chosen = candidates.filter(at => invited.has(at) or further.has(at))
  proof more_suffice(booking, invited + further, chosen)
  proof only_further_count(
    booking,
    further,
    chosen,
    chosen.map(at => booking.interpreters[at].name),
  )
  chosen
}

fn lineup_for(tryout: Tryout, requested: [Name], candidates: [Size], chosen: [Size]) -> Lineup {
  spec booking = tryout.booking
  proved require is_sound(booking), are_bookable(booking, candidates)
  proved require are_bookable(booking, chosen), suffices(booking, chosen)
  proved require every name: Name { requested.has(name) == must_come(booking, name) }
  proved require has_all_requested(booking, chosen)

  claim is_right_lineup(booking, result) and meets_requests(booking, result)
  claim says_who_asked(booking, result.requests)
  claim result.booked.map(recruit => recruit.name)
    == chosen.map(at => booking.interpreters[at].name)
  claim (result.kept + result.booked.map(recruit => recruit.name)).all_distinct(name => name)

  booked = names_at(tryout.booking, chosen)
  proof roster_has_no_repeats(booking)
  proof team_fits_roster(booking, booking.team + booked)
  proof whole_team_decides(booking, chosen, booking.team + booked)
  kept = members_to_keep(tryout, requested, booked)
  team = kept + booked
  proof additions_are_distinct(booking, kept, chosen, team)
  others = names_at(tryout.booking, candidates.filter(at => not chosen.has(at)))
  prove every name in others { may_be_booked(booking, name) and not team.has(name) }
  prove every member in kept { is_eligible(booking, member) } by {
    if not requested.has(member) { needed_is_eligible(booking, team, member) }
  }

  recruits = booked.map(name => Recruit {
    name,
    stand_ins: if requested.has(name) { [] } else { stand_ins_for(tryout, team, name, others) },
  })

  prove recruits.map(recruit => recruit.name) == booked
  requests = requested.map(name => request_for(tryout.booking, name))
  Lineup { proposed: tryout.booking.team, kept, booked: recruits, requests }
}

fn request_for(booking: Booking, interpreter: Name) -> Request {
  claim result.interpreter == interpreter and names_who_asked(booking, result)

  askers = booking.participants.filter(participant => participant.requests.has(interpreter))
  Request { interpreter, requested_by: askers.map(participant => participant.name) }
}

fn unmet_requests_for(booking: Booking, set_aside: [SetAside]) -> List<UnmetRequest> {
  proved require is_sound(booking), are_all_set_aside(booking, :requested, set_aside)
  claim are_all_unmet(booking, result)

  proof roster_has_no_repeats(booking)
  set_aside.map(reasons => UnmetRequest {
    request: request_for(booking, reasons.interpreter),
    reasons,
  })
}

// Releases each member who isn't requested and whom the team can do without, from last to first.
fn members_to_keep(tryout: Tryout, requested: [Name], booked: [Name]) -> List<Name> {
  spec booking = tryout.booking
  proved require are_kept(booking, booking.team, booked)
  claim are_kept(booking, result, booked)
  claim every member in result {
    requested.has(member) or is_needed(booking, result + booked, member)
  }

  claim every member in booking.team {
    if requested.has(member) { result.has(member) }
  }

  var kept = copy tryout.booking.team
  for at, member in reverse tryout.booking.team {
    // Releasing others later can't make someone spare, since a smaller team can't do more.
    invariant every done in booking.team[at..] {
      if kept.has(done) {
        requested.has(done) or is_needed(booking, kept + booked, done)
      }
    }

    if requested.has(member) { continue }
    others = kept.filter(name => name != member)
    smaller = others + booked
    proof fewer_fail_too(booking, smaller)
    prove works_with(booking, smaller) or is_needed(booking, kept + booked, member)
    if tryout.passes(smaller) { kept = others }
  }

  kept
}

fn stand_ins_for(tryout: Tryout, team: List<Name>, recruit: Name, others: [Name]) -> List<Name> {
  claim every name in result {
    others.has(name) and can_stand_in(tryout.booking, team, recruit, name)
  }

  var found = List<Name>()
  for other in others {
    if found.size == max_stand_ins { break }
    if tryout.passes(team.map(name => if name == recruit { other } else { name })) {
      found.push(other)
    }
  }

  found
}
