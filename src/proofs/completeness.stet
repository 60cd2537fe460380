// Why the search never misses a plan. Suppose that there is one, and that each of a draft's jobs
// stands for one of its links. Then that's also true of one of the draft's branches.
part of planning

// A position in one listener's chain.
spec data Spot { listener: Int, at: Int }

// A plan, and the link in it that each job stands for.
spec data Witness { plan: List<Chain>, spots: List<Spot> }

spec fn is_in(plan: [Chain], spot: Spot) -> Bool {
  0 <= spot.listener < plan.size and 0 <= spot.at < plan[spot.listener].size
}

spec fn link_at(plan: [Chain], spot: Spot) -> Link {
  require is_in(plan, spot)

  plan[spot.listener][spot.at]
}

// No link before this far along any chain works into the language.
spec fn is_absent(plan: [Chain], language: Language, before: Int) -> Bool {
  every i in 0..plan.size {
    every p in 0..plan[i].size { p >= before or plan[i][p].direction.to != language }
  }
}

// Once twins may have swapped chains, a job no longer has to stand for its own listener's.
spec fn does_duty(w: Witness, spot: Spot, duty: Duty, may_swap: Bool) -> Bool {
  if not is_in(w.plan, spot) { return false }
  into = link_at(w.plan, spot).direction.to
  match duty {
    :share(language) =>
      into == language and not into.is_tactile() and is_absent(w.plan, language, spot.at)
    :reach(listener) => into.is_tactile()
      and spot.at + 1 == w.plan[spot.listener].size
      and (may_swap or spot.listener == listener)
    :feed(fed) => into.is_tactile()
      and fed < w.spots.size
      and w.spots[fed].listener == spot.listener
      and w.spots[fed].at == spot.at + 1
  }
}

spec fn stands_for(w: Witness, spot: Spot, job: Job, may_swap: Bool) -> Bool {
  does_duty(w, spot, job.duty, may_swap)
    and spot.at < job.deadline
    and job.options.value.has(link_at(w.plan, spot))
}

spec fn are_apart(plan: [Chain], spots: [Spot]) -> Bool {
  (every spot in spots { is_in(plan, spot) }) and every j in 0..spots.size {
    every k in 0..spots.size {
      j == k or link_at(plan, spots[j]).interpreter != link_at(plan, spots[k]).interpreter
    }
  }
}

spec fn are_bounds(distances: Distances, plan: [Chain]) -> Bool {
  every i in 0..plan.size {
    every p in 0..plan[i].size {
      is_within(distances, plan[i][p].direction.from, p)
        and is_within(distances, plan[i][p].direction.to, p + 1)
    }
  }
}

// This is all that the lemmas need to know of a plan, once its listeners have jobs.
spec fn is_workable(plan: [Chain], links: [Link], sources: [Language]) -> Bool {
  can_work_at_once(plan) and every i in 0..plan.size {
    every p in 0..plan[i].size {
      links.has(plan[i][p])
        and if p == 0 {
          sources.has(plan[i][p].direction.from)
        } else {
          plan[i][p - 1].direction.to == plan[i][p].direction.from
        }
    }
  }
}

spec fn agrees(w: Witness, draft: Draft, may_swap: Bool) -> Bool {
  w.spots.size == draft.jobs.size
    and are_apart(w.plan, w.spots)
    and are_bounds(draft.distances.value, w.plan)
    and every j in 0..draft.jobs.size { stands_for(w, w.spots[j], draft.jobs[j], may_swap) }
}

spec fn can_finish(draft: Draft, links: [Link], speech: Speech, may_swap: Bool) -> Bool {
  any w: Witness { is_witness(w, draft, links, speech, may_swap) }
}

spec fn is_witness(
  w: Witness,
  draft: Draft,
  links: [Link],
  speech: Speech,
  may_swap: Bool,
) -> Bool {
  is_plan_for(w.plan, links, speech) and agrees(w, draft, may_swap)
}

proof fn plan_is_workable(plan: [Chain], links: [Link], speech: Speech) {
  require is_plan_for(plan, links, speech)
  claim is_workable(plan, links, speech.sources)
}

// Nobody is in a chain twice.
spec fn is_long_enough(deadline: Int, links: [Link], speech: Speech) -> Bool {
  deadline <= speech.max_links and every w: Witness {
    if is_plan_for(w.plan, links, speech) {
      every chain in w.plan { chain.size <= deadline }
    }
  }
}

proof fn team_is_long_enough(links: [Link], speech: Speech, people: [Name], deadline: Int) {
  require every link in links { people.has(link.interpreter) }
  require min(speech.max_links, people.size) <= deadline <= speech.max_links
  claim is_long_enough(deadline, links, speech)

  prove every w: Witness {
    every listener, chain in w.plan {
      if is_chain_for(chain, links, speech, listener) { chain.size <= deadline }
    }
  } by {
    pigeonhole(chain, link => link.interpreter, people)
  }
}

proof fn settled_bounds_chain(
  distances: Distances,
  links: [Link],
  sources: [Language],
  limit: Int,
  plan: [Chain],
  i: Int,
  p: Int,
) {
  require are_settled(distances, sources, links, limit), is_workable(plan, links, sources)
  require 0 <= i < plan.size, 0 <= p < plan[i].size <= limit
  claim is_within(distances, plan[i][p].direction.from, p)
  claim is_within(distances, plan[i][p].direction.to, p + 1)

  if p > 0 {
    settled_bounds_chain(distances, links, sources, limit, plan, i, p - 1)
  }
}

proof fn start_can_finish(draft: Draft, links: [Link], speech: Speech, deadline: Int, plan: Plan) {
  require draft.jobs.size == 0, is_long_enough(deadline, links, speech)
  require are_settled(draft.distances.value, speech.sources, links, deadline)
  require is_plan_for(plan, links, speech)
  claim can_finish(draft, links, speech, false)

  w = Witness { plan, spots: [] }
  prove every chain in w.plan { chain.size <= deadline }
  plan_is_workable(plan, links, speech)
  prove every i in 0..plan.size {
    every p in 0..plan[i].size {
      is_within(draft.distances.value, plan[i][p].direction.from, p)
        and is_within(draft.distances.value, plan[i][p].direction.to, p + 1)
    }
  } by {
    settled_bounds_chain(draft.distances.value, links, speech.sources, deadline, plan, i, p)
  }

  prove is_witness(w, draft, links, speech, false)
}

proof fn finishing_needs_a_matching(draft: Draft, links: [Link], speech: Speech, may_swap: Bool) {
  spec options = draft.jobs.map(job => job.options)
  claim if can_finish(draft, links, speech, may_swap) {
    any picked: List<Link> { is_matching(picked, options) }
  }

  prove every w: Witness {
    if agrees(w, draft, may_swap) {
      any picked: List<Link> { is_matching(picked, options) }
    }
  } by {
    prove is_matching(range_list(0, w.spots.size).map(j => link_at(w.plan, w.spots[j])), options)
  }
}

// A link for a new duty isn't any other job's, or it would reach two people.
proof fn new_duty_is_apart(
  w: Witness,
  draft: Draft,
  may_swap: Bool,
  duty: Duty,
  spot: Spot,
  j: Int,
) {
  require can_work_at_once(w.plan), agrees(w, draft, may_swap), does_duty(w, spot, duty, may_swap)
  require not (may_swap and duty is :reach(_))
  require 0 <= j < draft.jobs.size, draft.jobs[j].duty != duty
  claim link_at(w.plan, w.spots[j]).interpreter != link_at(w.plan, spot).interpreter
}

proof fn job_can_be_added(
  w: Witness,
  before: Draft,
  after: Draft,
  links: [Link],
  speech: Speech,
  may_swap: Bool,
  duty: Duty,
  into: [Language],
  deadline: Int,
  spot: Spot,
) {
  require is_witness(w, before, links, speech, may_swap)
  require is_with_job(before, after, links, duty, into, deadline)
  require does_duty(w, spot, duty, may_swap), not (may_swap and duty is :reach(_))
  require spot.at < deadline, into.has(link_at(w.plan, spot).direction.to)
  claim can_finish(after, links, speech, may_swap)

  plan_is_workable(w.plan, links, speech)
  at = place_of(before.jobs, duty)
  if at < before.jobs.size {
    prove stands_for(w, w.spots[at], before.jobs[at], may_swap)
    prove stands_for(w, w.spots[at], after.jobs[at], may_swap)
  } else {
    prove every j in 0..before.jobs.size {
      link_at(w.plan, w.spots[j]).interpreter != link_at(w.plan, spot).interpreter
    } by {
      new_duty_is_apart(w, before, may_swap, duty, spot, j)
    }

    longer = Witness { plan: w.plan, spots: w.spots + [spot] }
    prove stands_for(longer, spot, after.jobs[at], may_swap)
  }
}

// If a language is worked into, there's a first link that does it.
proof fn has_first(plan: [Chain], language: Language, before: Int) {
  require before >= 0
  claim is_absent(plan, language, before)
    or any spot: Spot { is_first(plan, language, spot) and spot.at < before }

  if before > 0 {
    has_first(plan, language, before - 1)
    prove every i in 0..plan.size {
      if is_absent(plan, language, before - 1)
          and before <= plan[i].size
          and plan[i][before - 1].direction.to == language {
        is_first(plan, language, Spot { listener: i, at: before - 1 })
      }
    }
  }
}

spec fn is_first(plan: [Chain], language: Language, spot: Spot) -> Bool {
  is_in(plan, spot)
    and link_at(plan, spot).direction.to == language
    and is_absent(plan, language, spot.at)
}

// Either the language is shared in time, or it's delayed. There's no first way if there's no time.
proof fn sharing_or_delaying(
  before: Draft,
  sharing: Draft?,
  delayed: Draft,
  links: [Link],
  speech: Speech,
  may_swap: Bool,
  language: Language,
  deadline: Int,
) {
  require not language.is_tactile(), not speech.sources.has(language), deadline >= 0
  require if sharing is some(draft) {
    is_with_job(before, draft, links, :share(language), [language], deadline)
  } else {
    deadline == 0
  }

  require is_delaying(before, delayed, language, deadline)

  spec goes_on = can_finish(delayed, links, speech, may_swap)
    or sharing is some(draft) and can_finish(draft, links, speech, may_swap)
  claim if can_finish(before, links, speech, may_swap) { goes_on }

  prove every w: Witness {
    if is_witness(w, before, links, speech, may_swap) { goes_on }
  } by {
    has_first(w.plan, language, deadline)

    // If no link brings the language in time, then the same plan agrees with the delay.
    if not is_absent(w.plan, language, deadline) and sharing is some(draft) {
      prove every spot: Spot {
        if is_first(w.plan, language, spot) and spot.at < deadline { goes_on }
      } by {
        job_can_be_added(
          w,
          before,
          draft,
          links,
          speech,
          may_swap,
          :share(language),
          [language],
          deadline,
          spot,
        )
      }
    }
  }
}

// A listener whose other languages are all out of reach gets a link into a tactile one.
proof fn reaching_is_needed(
  before: Draft,
  after: Draft,
  links: [Link],
  speech: Speech,
  listener: Size,
  tactile: [Language],
  deadline: Int,
) {
  require is_long_enough(deadline, links, speech)
  require speech.audience.get(listener) is some(some(targets)) and every target in targets {
    if target.is_tactile() {
      tactile.has(target)
    } else {
      not is_within(before.distances.value, target, deadline)
    }
  }

  require is_with_job(before, after, links, :reach(listener), tactile, deadline)
  claim if can_finish(before, links, speech, false) { can_finish(after, links, speech, false) }

  prove every w: Witness {
    if is_witness(w, before, links, speech, false) { can_finish(after, links, speech, false) }
  } by {
    last = Spot { listener, at: w.plan[listener].size - 1 }
    job_can_be_added(
      w,
      before,
      after,
      links,
      speech,
      false,
      :reach(listener),
      tactile,
      deadline,
      last,
    )
  }
}

// A job that can only work from a colleague's hands needs that colleague.
proof fn relaying_is_needed(
  before: Draft,
  after: Draft?,
  links: [Link],
  speech: Speech,
  at: Size,
  inputs: [Language],
) {
  require at < before.jobs.size, needs_relay(before.jobs[at], speech.sources)
  require every link in before.jobs[at].options.value { inputs.has(link.direction.from) }

  spec deadline = before.jobs[at].deadline - 1

  require if after is some(draft) {
    is_with_job(before, draft, links, :feed(at), inputs, deadline)
  } else {
    deadline == 0
  }

  spec goes_on = after is some(draft) and can_finish(draft, links, speech, true)
  claim if can_finish(before, links, speech, true) { goes_on }

  prove every w: Witness {
    if is_witness(w, before, links, speech, true) { goes_on }
  } by {
    plan_is_workable(w.plan, links, speech)
    prove stands_for(w, w.spots[at], before.jobs[at], true)
    previous = Spot { ..w.spots[at], at: w.spots[at].at - 1 }
    if after is some(draft) {
      job_can_be_added(w, before, draft, links, speech, true, :feed(at), inputs, deadline, previous)
    }
  }
}

spec fn needs_relay(job: Job, sources: [Language]) -> Bool {
  every link in job.options.value {
    link.direction.from.is_tactile() and not sources.has(link.direction.from)
  }
}

proof fn twins_can_swap(w: Witness, swapped: Witness, draft: Draft, first: Int, second: Int) {
  require agrees(w, draft, true), can_swap(draft.jobs, first, second)
  require swapped.plan == w.plan, swapped.spots.size == w.spots.size
  require every j in 0..w.spots.size {
    swapped.spots[j] == w.spots[if j == first { second } else if j == second { first } else { j }]
  }

  claim agrees(swapped, draft, true)
}

proof fn job_may_use(w: Witness, before: Draft, after: Draft, at: Int, languages: [Language]) {
  require agrees(w, before, true),
    0 <= at < before.jobs.size,
    is_using(before, after, at, languages)
  require languages.has(link_at(w.plan, w.spots[at]).direction.from)
  claim agrees(w, after, true)
}

proof fn using_or_avoiding(
  before: Draft,
  using: Draft,
  avoiding: Draft,
  links: [Link],
  speech: Speech,
  at: Size,
  languages: [Language],
) {
  require at < before.jobs.size
  require is_using(before, using, at, languages), is_avoiding(before, avoiding, at, languages)

  spec goes_on = can_finish(using, links, speech, true) or can_finish(avoiding, links, speech, true)
  claim if can_finish(before, links, speech, true) { goes_on }

  prove every w: Witness {
    if is_witness(w, before, links, speech, true) { goes_on }
  } by {
    if languages.has(link_at(w.plan, w.spots[at]).direction.from) {
      job_may_use(w, before, using, at, languages)
    } else {
      prove every twin in 0..before.jobs.size {
        if can_swap(before.jobs, at, twin)
            and languages.has(link_at(w.plan, w.spots[twin]).direction.from) {
          can_finish(using, links, speech, true)
        }
      } by {
        spots = w.spots.with_item_at(at, w.spots[twin]).with_item_at(twin, w.spots[at])
        swapped = Witness { plan: w.plan, spots }
        twins_can_swap(w, swapped, before, at, twin)
      }

      prove can_finish(using, links, speech, true) or is_witness(w, avoiding, links, speech, true)
    }
  }
}
