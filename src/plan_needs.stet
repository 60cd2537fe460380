// Works out what one more interpreter would need for every speaker to have their plans.
//
// A plan gives the newcomer just one direction. So each plan that's missing makes one need, which
// lists the directions that would complete it.
part proofs/plan_needs

import ./advice { fits_advice, is_joined_by, meets, nothing_less_will_do, one_is_enough }
import ./bookings { Booking, Interpreter, Participant }
import ./chains { Link, renamed_chain, uses_nobody_twice }
import ./fit { are_all_routes }
import ./languages { Direction, Language }
import ./names { Name }
import ./newcomers { Need, Newcomer, candidates, narrows, unused_name, without_implied }
import ./pair_needs { is_necessary, links_after_joining, newcomer_for_pairs }
import ./planning { find_plan }
import ./plans { Plan, Speech, is_chain_for, is_plan_for, is_solvable, uses_only }
import ./promises {
  are_all_allowed_links, are_all_credentials, can_work_at_once, gives_rest, has_every_plan,
  has_plan, has_plan_to_rest, is_allowed, is_plan, is_tiring, may_work, spares, team_works,
}
import ./routes { Route, are_left_by, tired_by, while_resting }
import ./speaking { can_be_trimmed, plan_can_be_found }
import ./speeches { is_given, is_speech_of, speeches_in }

// Describes one person, even if nobody could fit the description.
pub fn newcomer_for_plans(booking: Booking, links: [Link], traced: [Route]) -> Newcomer {
  proved require are_all_allowed_links(booking, links), are_all_routes(booking, traced)
  proved require not team_works(booking), not booking.take_turns
  claim if booking.rules.subjects.has(booking.subject) { succeeds }
  claim if succeeds {
    not result.needs_partner
      and one_is_enough(booking, result)
      and nothing_less_will_do(booking, result)
  }

  var needs = needs_of_plans(booking, links)
  spec for_plans = needs

  // What each pair needs is implied by what the plans need. It goes first so that the description
  // reads the same whether or not people take turns, wherever it means the same.
  if not needs.has([]) and newcomer_for_pairs(booking, links, traced) is some(for_pairs) {
    needs = for_pairs.needs + needs
  }

  advice = Newcomer {
    credentials: booking.credentials(),
    needs: without_implied(needs),
    needs_partner: false,
  }

  proof advice_is_exact(booking, for_plans, advice)
  advice
}

// Stops at a need that no direction meets, since then no one person would do.
fn needs_of_plans(booking: Booking, links: [Link]) -> List<Need> {
  proved require are_all_allowed_links(booking, links), not booking.take_turns
  claim every need in result { is_necessary(booking, need) }
  claim are_enough(booking, result)

  // The newcomer has to rest too, and a plan for that also serves while nobody is resting.
  newcomer = unused_name(booking.team)
  resting = [newcomer] + Set.of(tired_by(booking, links)).keys()
  speeches = speeches_in(booking)

  var needs = List<Need>()
  for row, speech in speeches {
    invariant every need in needs { is_necessary(booking, need) }
    invariant every done in speeches[..row] {
      every name in resting { is_covered(booking, done, newcomer, name, needs) }
    }

    for column, name in resting {
      invariant every need in needs { is_necessary(booking, need) }
      invariant every done in speeches[..row] {
        every earlier in resting { is_covered(booking, done, newcomer, earlier, needs) }
      }

      invariant every earlier in resting[..column] {
        is_covered(booking, speech, newcomer, earlier, needs)
      }

      need = need_of_plan(booking, links, speech, newcomer, name) else continue
      if need.is_empty() { return [need] }
      needs.push(need)
    }
  }

  proof covered_needs_are_enough(booking, links, speeches, newcomer, resting, needs)
  needs
}

// Returns none if the team already has a plan for the speech while this person rests.
fn need_of_plan(
  booking: Booking,
  links: [Link],
  speech: Speech,
  newcomer: Name,
  resting: Name,
) -> Need? {
  proved require are_all_allowed_links(booking, links),
    not booking.take_turns,
    is_given(booking, speech)
  proved require not booking.team.has(newcomer), resting == newcomer or booking.team.has(resting)
  claim mends(booking, speech, newcomer, resting, result)
  claim if result is some(need) { is_necessary(booking, need) }

  remaining = while_resting(booking, links, resting)
  if find_plan(remaining, speech) is not none {
    proof a_plan_survives_joining(booking, links, speech, newcomer, resting, remaining)
    return none
  }

  offered = while_resting(booking, offers(links, speech, newcomer), resting)
  need = completing(remaining, offered, speech)
  proof need_mends(booking, links, speech, newcomer, resting, remaining, offered, need)
  proof need_is_necessary(booking, links, speech, newcomer, resting, remaining, offered, need)
  need
}

// Lists the newcomer's links that could be in a plan.
fn offers(links: [Link], speech: Speech, newcomer: Name) -> List<Link> {
  claim every link in result { link.interpreter == newcomer }
  claim every direction: Direction {
    if could_help(links, speech, direction) {
      result.has(Link { interpreter: newcomer, direction })
    }
  }

  understood = speech.audience.flat_map(targets => targets else [])
  directions = candidates(links, speech.sources, understood)
  directions.map(direction => Link { interpreter: newcomer, direction })
}

// A newcomer with hundreds of directions seems to join every two languages, which leaves the search
// nothing to steer by. This many covers six languages in one batch.
const batch_size = 30

// Lists the directions of the offered links that would each make a plan possible.
fn completing(links: [Link], offered: [Link], speech: Speech) -> Need {
  proved require not is_solvable(links, speech), are_one_persons(offered)
  claim is_completing(links, offered, speech, result)

  var need = Need(), done = 0
  while done < offered.size {
    end = min(done + batch_size, offered.size)
    need += completing_batch(links, offered[done..end], speech)
    done = end
  }

  need
}

// A search that fails is the slow kind, so this offers all of the links at once, and withdraws each
// one that's taken.
fn completing_batch(links: [Link], offered: [Link], speech: Speech) -> Need {
  proved require not is_solvable(links, speech), are_one_persons(offered)
  claim is_completing(links, offered, speech, result)

  var untaken = copy offered
  loop {
    invariant every link in untaken { offered.has(link) }
    invariant every link in offered { untaken.has(link) or completes(links, link, speech) }
    decreases untaken.size

    // allow(repeated-copy): the search that follows costs more than the copy.
    plan = find_plan(links + untaken, speech) else break
    proof plan_takes_one(links, untaken, speech, plan)
    taken = plan.flat_map(chain => chain).first_where(link => not links.has(link))
      else panic("there's no plan without the newcomer")
    prove untaken.has(taken) and completes(links, taken, speech)
    untaken.retain(link => link != taken)
  }

  proof none_completes(links, untaken, speech)
  offered.filter(link => not untaken.has(link)).map(link => link.direction)
}
