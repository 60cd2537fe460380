// Works out how many people any team would need at once, for listeners who can't share a link.
part proofs/listener_quotas

import ./bookings { Booking, Languages, Participant }
import ./chains { Chain, Link, uses_nobody_twice }
import ./fit { anyone_can_rest }
import ./languages { Language }
import ./names { Name }
import ./plans { Speech }
import ./promises { gives_rest, is_allowed, is_offered, is_plan, is_tiring, spares }
import ./quotas { Quota, is_binding, is_staff_of, needs_at_least, quota_among }
import ./speeches { is_speech_of, speeches_in }
import ./teams { works_with }

// This many people have to work at once, each into one of the languages.
data Demand { languages: List<Language>, people: Size }

fn Demand.is_served_by(self, link: Link) -> Bool { @languages.has(link.direction.to) }

// The links are the whole roster's.
pub fn quotas_for_listeners(booking: Booking, links: [Link]) -> List<Quota> {
  proved require every link: Link { links.has(link) == is_offered(booking, link) }
  claim every quota in result { is_binding(booking, quota) }

  if booking.take_turns { return [] }

  var demands = Set<Demand>()
  for speech in speeches_in(booking) {
    invariant every demand in demands { is_demanded(booking, demand) }

    demands.extend(demands_of(booking, speech))
  }

  var quotas = List<Quota>()
  for demand in demands {
    quota = quota_for(booking, links, demand)
    if quota.size > 0 { quotas.push(quota) }
  }

  quotas
}

fn quota_for(booking: Booking, links: [Link], demand: Demand) -> Quota {
  proved require every link: Link { links.has(link) == is_offered(booking, link) }
  proved require is_demanded(booking, demand)
  claim is_binding(booking, result)

  serving = links.filter(link => demand.is_served_by(link))
  able = Set.of(serving.map(link => link.interpreter))
  needs_spare = serving.all(link => booking.needs_partner(link.direction))
  proof demand_needs_people(booking, demand, able, needs_spare)
  quota_among(booking, able, demand.people + Int(needs_spare))
}

fn demands_of(booking: Booking, speech: Speech) -> List<Demand> {
  proved require any speaker in booking.participants { is_speech_of(booking, speaker, speech) }
  proved require not booking.take_turns
  claim every demand in result { is_demanded(booking, demand) }

  var demands = List<Demand>()
  for group in groups_in(speech.audience) {
    invariant every demand in demands { is_demanded(booking, demand) }

    // src/route_quotas.stet has a closer count for one listener.
    if group.size < 2 or not need_one_each(speech, group) { continue }
    languages = group.flat_map(listener => speech.audience[listener] else [])
    demand = Demand { languages, people: group.size }
    proof speech_makes_demand(booking, speech, group, demand)
    demands.push(demand)
  }

  demands
}

// There are this many groups of six kinds of listener. Leaving some out only makes a search longer.
const max_groups = 63

// Proposes groups of listeners who might each need an interpreter of their own.
fn groups_in(audience: [Languages?]) -> List<List<Size>> {
  var kinds = Map<Languages, List<Size>>()
  for listener, wish in audience {
    targets = wish else continue
    is_shared = targets.any(target => not target.is_tactile())
    if not (is_shared and kinds.has(targets)) { kinds.get_or_insert(targets, []).push(listener) }
  }

  var groups = List<List<Size>>()
  for _, kind in kinds {
    if groups.size < max_groups { groups += groups.map(group => group + kind) }
    groups.push(kind)
  }

  groups
}

fn need_one_each(speech: Speech, group: [Size]) -> Bool {
  claim if result { are_apart(speech, group) }

  for at, listener in group {
    some(some(targets)) = speech.audience.get(listener) else return false
    if group[..at].any(other => other == listener or could_share(speech, other, targets)) {
      return false
    }
  }

  true
}

fn could_share(speech: Speech, listener: Size, languages: [Language]) -> Bool {
  some(some(targets)) = speech.audience.get(listener) else return false
  targets.any(target => not target.is_tactile() and languages.has(target))
}
