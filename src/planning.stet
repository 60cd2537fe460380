// Searches for a plan. It works back from the listeners to decide which jobs there are, and leaves
// it to a matching to say who does them. So interpreters who could swap places cost it nothing.
part proofs/completeness, proofs/progress

import ./bookings { RelayLength }
import ./chains { Chain, Link }
import ./drafts {
  Distances, Draft, Duty, Job, are_settled, are_suitable, can_swap, distances_from, is_avoiding,
  is_delaying, is_using, is_with_job, is_within, keeps_duties, leeway, place_of, suits,
}
import ./languages { Language }
import ./matching { is_matching, match_jobs }
import ./names { Name }
import ./plans { Plan, Speech, is_chain_for, is_plan_for, is_simultaneous, is_solvable }
import ./posts { Post, are_complete, feeder_of, is_fed, has_post, plan_of }
import ./promises { can_work_at_once }

pub fn find_plan(links: [Link], speech: Speech) -> Plan? {
  claim if result is some(plan) { is_plan_for(plan, links, speech) }
  claim (result is not none) == is_solvable(links, speech)

  search(links, speech, [])
}

// Finds a plan that has the wanted chains, if they're shortest ones and there is such a plan, and
// otherwise any plan.
pub fn plan_around(wanted: [Chain?], links: [Link], speech: Speech) -> Plan? {
  proved require can_be_wanted(wanted, links, speech)
  claim if result is some(plan) { is_plan_for(plan, links, speech) }
  claim (result is not none) == is_solvable(links, speech)

  plan_with(wanted, links, speech) else find_plan(links, speech)
}

// Finds a plan that has the wanted chains. It may miss one if they aren't shortest ones.
pub fn plan_with(wanted: [Chain?], links: [Link], speech: Speech) -> Plan? {
  proved require can_be_wanted(wanted, links, speech)
  claim if result is some(plan) {
    is_plan_for(plan, links, speech)
      and every listener, wish in wanted { wish is none or wish == plan[listener] }
  }

  found = try search(links, speech, jobs_in(wanted))
  plan = List.filled_by(found.size, listener => wanted[listener] else found[listener])
  if is_simultaneous(plan) { plan } else { none }
}

pub spec fn can_be_wanted(wanted: [Chain?], links: [Link], speech: Speech) -> Bool {
  wanted.size == speech.audience.size and every listener, wish in wanted {
    if wish is some(chain) { is_chain_for(chain, links, speech, listener) }
  }
}

// Makes a job for each link in the chains, with that link as its only option.
fn jobs_in(wanted: [Chain?]) -> List<Job> {
  claim every links: List<Link> {
    every speech: Speech {
      if can_be_wanted(wanted, links, speech) { are_suitable(result, links, speech) }
    }
  }

  var jobs = List<Job>()
  for listener, wish in wanted {
    chain = wish else continue
    var next = Duty.reach(listener)
    for at, link in reverse chain {
      invariant next is :feed(_) or next == :reach(listener) and at == chain.size

      if jobs.find_where(job => job.options.value.has(link)) is some(known) {
        jobs[known].deadline = min(jobs[known].deadline, at + 1)
        next = :feed(known)
      } else {
        duty = if link.direction.to.is_tactile() { next } else { :share(link.direction.to) }
        next = :feed(jobs.size)
        jobs.push(Job { duty, deadline: at + 1, options: Frozen.of([link]) })
      }
    }
  }

  jobs
}

// Adds to the jobs until they make a plan.
fn search(links: [Link], speech: Speech, take jobs: List<Job>) -> Plan? {
  proved require are_suitable(jobs, links, speech)
  claim if result is some(plan) { is_plan_for(plan, links, speech) }
  claim if result is none and (old jobs).size == 0 { not is_solvable(links, speech) }

  // Jobs that feed each other in a circle are given up when their deadlines run out, so those are
  // no later than a chain of the whole team would need.
  people = Set.of(links.map(link => link.interpreter))
  deadline = min(speech.max_links, max(people.size, 1))
  draft = Draft { jobs, distances: Frozen.of(distances_from(speech.sources, links, deadline)) }
  proof team_is_long_enough(links, speech, people.keys(), deadline)
  prove every plan: Plan {
    if draft.jobs.size == 0 and is_plan_for(plan, links, speech) {
      can_finish(draft, links, speech, false)
    }
  } by {
    start_can_finish(draft, links, speech, deadline, plan)
  }

  // Those with the fewest languages leave the fewest choices, and may serve the others too.
  listeners: List<Size> = List.filled_by(speech.audience.size, listener => listener)
  waiting = listeners.sorted_by(listener => speech.audience[listener]?.size else 0)
  posts = try serve(links, speech, deadline, waiting, draft)
  plan_of(posts, links, speech)
}

// Makes sure that each waiting listener has a job that serves them, and then fills the jobs.
fn serve(
  links: [Link],
  speech: Speech,
  deadline: Size,
  waiting: [Size],
  draft: Draft,
) -> List<Post>? {
  require deadline >= 1
  proved require every listener in waiting { listener < speech.audience.size }
  proved require are_suitable(draft.jobs, links, speech), is_long_enough(deadline, links, speech)
  claim if result is some(posts) {
    are_filled(posts, draft.jobs, links, speech)
      and every listener in waiting { has_post(posts, speech, listener) }
  }

  claim if result is none { not can_finish(draft, links, speech, false) }
  claim terminates
  decreases (waiting.size, choices_left(speech, waiting, draft, deadline))

  listener = waiting.first() else return fill(links, speech, draft)
  others = waiting[1..]

  // allow(deep-input): each level serves a listener, or rules out one of their languages.
  targets = speech.audience[listener] else return serve(links, speech, deadline, others, draft)
  if draft.jobs.any(job => job.duty.serves(listener, targets)) {
    return serve(links, speech, deadline, others, draft)
  }

  // Either someone works into one of their shared languages, or nobody does.
  shared =
    targets.first_where(target => not target.is_tactile() and draft.may_arrive(target, deadline))

  // Giving up early is only worth a matching if the search is about to branch, or is sure to fail.
  if shared is not none or draft.jobs.size > links.size {
    proof finishing_needs_a_matching(draft, links, speech, false)
    if match_jobs(draft.jobs.map(job => job.options)) is none { return none }
  }

  if shared is some(language) {
    sharing = draft.with_job(links, :share(language), [language], deadline)
    proof job_is_suitable(draft, sharing, links, speech, :share(language), [language], deadline)
    if serve(links, speech, deadline, others, sharing) is some(posts) { return posts }

    delayed = draft.delaying(language, deadline)
    proof sharing_or_delaying(draft, sharing, delayed, links, speech, false, language, deadline)
    proof delay_is_progress(draft, delayed, links, speech, language, deadline)
    return serve(links, speech, deadline, waiting, delayed)
  }

  tactile = targets.filter(target => target.is_tactile())
  reaching = draft.with_job(links, :reach(listener), tactile, deadline)
  proof job_is_suitable(draft, reaching, links, speech, :reach(listener), tactile, deadline)
  proof reaching_is_needed(draft, reaching, links, speech, listener, tactile, deadline)
  serve(links, speech, deadline, others, reaching)
}

// The posts begin with one for each job.
spec fn are_filled(posts: [Post], jobs: [Job], links: [Link], speech: Speech) -> Bool {
  are_complete(posts, links, speech)
    and jobs.size <= posts.size
    and every at, job in jobs { posts[at].duty == job.duty }
}

// Fills the jobs, adding others until every interpreter has something to work from.
fn fill(links: [Link], speech: Speech, draft: Draft) -> List<Post>? {
  proved require are_suitable(draft.jobs, links, speech)
  claim if result is some(posts) { are_filled(posts, draft.jobs, links, speech) }
  claim if result is none { not can_finish(draft, links, speech, true) }
  claim terminates
  decreases (max(links.size + 1 - draft.jobs.size, 0), leeway(draft.jobs))

  proof finishing_needs_a_matching(draft, links, speech, true)
  posts = try posts_for(draft.jobs)
  proof posts_are_suitable(posts, draft.jobs, links, speech)
  Step { at, action, .. } = next_step(draft.jobs, posts, speech.sources) else return posts
  time_left = draft.jobs[at].deadline - 1
  match action {
    // Either the job works from one of these languages, or it doesn't.
    :split(languages) => {
      using = draft.using(at, languages)

      // allow(deep-input): each level adds a job, or takes an option or some time from one.
      if fill(links, speech, using) is some(filled) { return filled }

      avoiding = draft.avoiding(at, languages)
      proof avoiding_is_progress(draft, avoiding, links, speech, at, languages)
      proof using_or_avoiding(draft, using, avoiding, links, speech, at, languages)
      fill(links, speech, avoiding)
    }

    :relay => {
      inputs = draft.jobs[at].inputs()
      fed = if time_left > 0 { draft.with_job(links, :feed(at), inputs, time_left) } else { none }
      proof feeding_is_progress(draft, fed, links, speech, :feed(at), inputs, time_left)
      proof relaying_is_needed(draft, fed, links, speech, at, inputs)
      fill(links, speech, try fed)
    }

    // Either the language arrives in time, or it's no use to any job that's as urgent as this one.
    :share(language) => {
      duty = Duty.share(language)
      fed = if time_left > 0 { draft.with_job(links, duty, [language], time_left) } else { none }
      proof feeding_is_progress(draft, fed, links, speech, duty, [language], time_left)
      if fed is some(sharing) and fill(links, speech, sharing) is some(filled) { return filled }

      delayed = draft.delaying(language, time_left)
      proof delay_is_progress(draft, delayed, links, speech, language, time_left)
      proof sharing_or_delaying(draft, fed, delayed, links, speech, true, language, time_left)
      fill(links, speech, delayed)
    }
  }
}

fn posts_for(jobs: [Job]) -> List<Post>? {
  claim if result is some(posts) { are_posts_for(posts, jobs) }
  claim if result is none {
    every picked: List<Link> { not is_matching(picked, jobs.map(job => job.options)) }
  }

  picked = try match_jobs(jobs.map(job => job.options))
  List.filled_by(jobs.size, at => Post {
    duty: jobs[at].duty,
    deadline: jobs[at].deadline,
    link: picked[at],
  })
}

spec fn are_posts_for(posts: [Post], jobs: [Job]) -> Bool {
  posts.size == jobs.size
    and posts.all_distinct(post => post.link.interpreter)
    and every at, job in jobs {
      posts[at].duty == job.duty
        and posts[at].deadline == job.deadline
        and job.options.value.has(posts[at].link)
    }
}

// What to decide about a post that has nothing to work from.
data Step { at: Size, action: Action, stage: Stage }

type Action = split(List<Language>) | relay | share(Language)

// Steps are taken in this order. A shortage of people shows once the jobs are all known, so the
// language in which each tactile relay is worked is left until last.
type Stage = forced | counting | sharing | pairing

// Returns none if every post has something to work from.
fn next_step(jobs: [Job], posts: [Post], sources: [Language]) -> Step? {
  proved require are_posts_for(posts, jobs)
  claim if result is some(step) { is_useful(step, jobs, sources) }
  claim if result is none {
    every at in 0..posts.size { is_fed(posts, sources, at) }
  }

  var steps = List<Step>()
  for at, post in posts {
    invariant every step in steps { is_useful(step, jobs, sources) }
    invariant steps.size > 0 or every done in 0..at { is_fed(posts, sources, done) }

    if not sources.has(post.link.direction.from) and feeder_of(posts, at) is none {
      steps.push(step_for(jobs, posts, sources, at))
    }
  }

  steps.min_by(step => (Int(step.stage), posts[step.at].deadline))
}

fn step_for(jobs: [Job], posts: [Post], sources: [Language], at: Size) -> Step {
  proved require are_posts_for(posts, jobs), at < posts.size, not is_fed(posts, sources, at)
  claim is_useful(result, jobs, sources)

  from = posts[at].link.direction.from
  inputs = jobs[at].inputs()
  if not from.is_tactile() {
    // A job that could be in a circle is held to one language, so that the circle is tried once.
    is_held = jobs[at].duty is :reach(_) or inputs.all(input => input == from)
    return Step { at, action: if is_held { :share(from) } else { :split([from]) }, stage: :sharing }
  }

  open = inputs.filter(input => not input.is_tactile() or sources.has(input))
  if not open.is_empty() { return Step { at, action: :split(open), stage: :counting } }

  relay = Step { at, action: :relay, stage: :forced }
  feeder = jobs.find_where(job => job.duty == :feed(at)) else return relay
  if jobs[feeder].deadline >= jobs[at].deadline { return relay }
  if not inputs.has(posts[feeder].link.direction.to) { return relay }

  can_feed = jobs[feeder].options.value.any(link => link.direction.to == from)
  Step { at, action: :split([from]), stage: if can_feed { :pairing } else { :forced } }
}
