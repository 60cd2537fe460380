// Why the search misses no way to fill the quotas, though it skips those who count toward fewer,
// and why a count of the people whom any team needs makes a quota.
part of quotas

proof fn count_without(quota: Quota, others: [Size], gone: Size) {
  require others.all_distinct(at => at)
  claim others.count(at => quota.has(at))
    <= others.filter(at => at != gone).count(at => quota.has(at))
      + Int(quota.has(gone) and others.has(gone))
  decreases others.size

  if others.size > 0 { count_without(quota, others[..others.size - 1], gone) }
}

// The best person takes the place of one of the others, who may be themselves.
proof fn best_can_come_first(
  quotas: List<Quota>,
  chosen: [Size],
  best: Size,
  before: [Size],
  later: [Size],
  others: List<Size>,
  gone: Size,
) {
  require fills(quotas, chosen, before, others),
    others.has(gone),
    counts_wherever(quotas, best, gone)
  require gone == best or not others.has(best), every at in before { at == best or later.has(at) }
  claim can_be_filled(quotas, chosen + [best], later, others.size - 1)

  rest: List<Size> = others.filter(at => at != gone)
  prove every quota in quotas { quota.is_met_by(chosen + [best] + rest) } by {
    count_without(quota, others, gone)
  }
}

proof fn lesser_can_be_dropped(
  quotas: List<Quota>,
  chosen: [Size],
  best: Size,
  before: [Size],
  later: [Size],
  left: [Size],
  size: Int,
) {
  require not can_be_filled(quotas, chosen + [best], later, size - 1)
  require every at in before { at == best or later.has(at) }
  require every at in later { left.has(at) or counts_wherever(quotas, best, at) }
  claim if can_be_filled(quotas, chosen, before, size) { can_be_filled(quotas, chosen, left, size) }

  prove every others: List<Size> {
    every at in others {
      if others.size <= size and fills(quotas, chosen, before, others) { left.has(at) }
    }
  } by {
    if others.has(best) {
      best_can_come_first(quotas, chosen, best, before, later, others, best)
    } else if not left.has(at) {
      best_can_come_first(quotas, chosen, best, before, later, others, at)
    }
  }
}

proof fn nobody_is_left(quotas: [Quota], chosen: [Size], left: [Size], size: Int) {
  require quotas.size > 0,
    not quotas[0].is_met_by(chosen),
    every at in left { not quotas[0].has(at) }
  claim not can_be_filled(quotas, chosen, left, size)
}

proof fn need_gives_quota(booking: Booking, able: Set<Name>, people: Int, quota: Quota) {
  require needs_at_least(booking, able, people)
  require quota.counts.value == booking.interpreters.map(interpreter => able.has(interpreter.name))
  require quota.size == people - booking.team.count(name => able.has(name))
  claim is_binding(booking, quota)

  prove every chosen: List<Size> {
    every team: List<Name> {
      if is_drawn_from(booking, chosen, team) and works_with(booking, team) {
        quota.is_met_by(chosen)
      }
    }
  } by {
    staff = booking.team.filter(name => able.has(name))
      + chosen.filter(at => quota.has(at)).map(at => booking.interpreters[at].name)
    prove is_staff_of(team, able, staff)
  }
}
