// Works out what one more interpreter would need for every speaker to have their plans.
//
// A plan gives the newcomer just one direction. So each plan that's missing makes one need, which
// lists the directions that would complete it.
import ./bookings { Booking }
import ./chains { Link }
import ./names { Name }
import ./planning { find_plan }
import ./plans { Speech }
import ./recruiting { Need, Newcomer, candidates, unused_name, without_implied }
import ./routes { Route, tired_by, while_resting }
import ./speaking { speech_of }

// Describes whom a team that fails would need.
pub fn newcomer_for(booking: Booking, links: [Link], traced: [Route]) -> Newcomer? {
  if booking.take_turns
      or booking.participants.all(speaker => takes_one_chain(speech_of(booking, speaker))) {
    return recruiting.newcomer_for(booking, links, traced)
  }

  var needs = needs_of_plans(booking, links)

  // What each pair needs is implied by what the plans need. It goes first so that the description
  // reads the same whether or not people take turns, wherever it means the same.
  if not needs.has([]) and recruiting.newcomer_for(booking, links, traced) is some(for_pairs) {
    needs = for_pairs.needs + needs
  }

  Newcomer {
    credentials: booking.credentials(),
    needs: without_implied(needs),
    needs_partner: false,
  }
}

// True if a chain to any of the listeners who need one would be a plan for them all.
fn takes_one_chain(speech: Speech) -> Bool {
  listeners = speech.audience.filter_map(targets => targets)
  listeners.size <= 1 or listeners.all(targets => {
    targets.all(target => not target.is_tactile() and listeners[0].has(target))
      and listeners[0].all(target => targets.has(target))
  })
}

// Stops at a need that no direction meets, since then no one person would do.
fn needs_of_plans(booking: Booking, links: [Link]) -> List<Need> {
  // The newcomer has to rest too, and a plan for that also serves while nobody is resting.
  newcomer = unused_name(booking.team)
  resting = [newcomer] + Set.of(tired_by(booking, links)).keys()

  var needs = List<Need>()
  for speech in Set.of(booking.participants.map(speaker => speech_of(booking, speaker))) {
    for name in resting {
      remaining = while_resting(booking, links, name)
      if find_plan(remaining, speech) is not none { continue }

      offered = while_resting(booking, offers(links, speech, newcomer), name)
      need = completing(remaining, offered, speech)
      if need.is_empty() { return [need] }
      needs.push(need)
    }
  }

  needs
}

// Lists the newcomer's links that could be in a plan.
fn offers(links: [Link], speech: Speech, newcomer: Name) -> List<Link> {
  understood = speech.audience.flat_map(targets => targets else [])
  directions = candidates(links, speech.sources, understood)
  directions.map(direction => Link { interpreter: newcomer, direction })
}

// Lists the directions of the offered links that would each make a plan possible. A search that
// fails is the slow kind, so this offers them all at once, and withdraws each one that's taken.
fn completing(links: [Link], offered: [Link], speech: Speech) -> Need {
  var untaken = copy offered

  // allow(repeated-copy): the search that follows costs more than the copy.
  while find_plan(links + untaken, speech) is some(plan) {
    taken = plan.flat_map(chain => chain).first_where(link => untaken.has(link))
      else panic("there's no plan without the newcomer")
    untaken.retain(link => link != taken)
  }

  offered.filter(link => not untaken.has(link)).map(link => link.direction)
}
