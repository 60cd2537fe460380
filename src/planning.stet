// Searches for a plan. It works back from the listeners to decide which jobs there are, and leaves
// it to a matching to say who does them. So interpreters who could swap places cost it nothing.
import ./bookings { RelayLength }
import ./chains { Chain, Link }
import ./drafts { Draft, Duty, Job, distances_from }
import ./languages { Language }
import ./matching { match_jobs }
import ./plans { Plan, Speech, is_chain_for, is_plan_for, is_simultaneous }
import ./posts { Post, chain_to, feeder_of }

pub fn find_plan(links: [Link], speech: Speech) -> Plan? {
  claim if result is some(plan) { is_plan_for(plan, links, speech) }
  claim if result is none {
    every other: Plan { not is_plan_for(other, links, speech) }
  }

  search(links, speech, [])
}

// Finds a plan that has the wanted chains, if they're shortest ones and there is such a plan, and
// otherwise any plan.
pub fn plan_around(wanted: [Chain?], links: [Link], speech: Speech) -> Plan? {
  proved require can_be_wanted(wanted, links, speech)
  claim if result is some(plan) { is_plan_for(plan, links, speech) }
  claim if result is none {
    every other: Plan { not is_plan_for(other, links, speech) }
  }

  if search(links, speech, jobs_in(wanted)) is some(found) {
    plan = List.filled_by(found.size, listener => wanted[listener] else found[listener])
    if is_simultaneous(plan) { return plan }
  }

  find_plan(links, speech)
}

pub spec fn can_be_wanted(wanted: [Chain?], links: [Link], speech: Speech) -> Bool {
  wanted.size == speech.audience.size and every listener, wish in wanted {
    if wish is some(chain) { is_chain_for(chain, links, speech, listener) }
  }
}

// Makes a job for each link in the chains, with that link as its only option.
fn jobs_in(wanted: [Chain?]) -> List<Job> {
  var jobs = List<Job>()
  for listener, wish in wanted {
    chain = wish else continue
    var next = Duty.reach(listener)
    for at, link in reverse chain {
      if jobs.find_where(job => job.options.value.has(link)) is some(known) {
        jobs[known].deadline = min(jobs[known].deadline, at + 1)
        next = :feed(known)
      } else {
        duty = if link.direction.to.is_tactile() { next } else { :share(link.direction.to) }
        next = :feed(jobs.size)
        jobs.push(Job { duty, deadline: at + 1, options: Frozen.of([link]) })
      }
    }
  }

  jobs
}

// Adds to the jobs until they make a plan.
fn search(links: [Link], speech: Speech, take jobs: List<Job>) -> Plan? {
  // Jobs that feed each other in a circle are given up when their deadlines run out, so those are
  // no later than a chain of the whole team would need.
  people = Set.of(links.map(link => link.interpreter))
  deadline = min(speech.max_links, max(people.size, 1))
  draft = Draft { jobs, distances: Frozen.of(distances_from(speech.sources, links)) }

  // Those with the fewest languages leave the fewest choices, and may serve the others too.
  listeners = List.filled_by(speech.audience.size, listener => listener)
  waiting = listeners.sorted_by(listener => speech.audience[listener]?.size else 0)
  posts = try serve(links, speech, deadline, waiting, draft)
  listeners.map(listener => chain_to(posts, speech, listener))
}

// Makes sure that each waiting listener has a job that serves them, and then fills the jobs.
fn serve(
  links: [Link],
  speech: Speech,
  deadline: RelayLength,
  waiting: [Int],
  draft: Draft,
) -> List<Post>? {
  claim terminates

  listener = waiting.first() else return fill(links, speech.sources, draft)
  others = waiting[1..]

  // allow(deep-input): each level serves a listener, or rules out one of their languages.
  targets = speech.audience[listener] else return serve(links, speech, deadline, others, draft)
  if draft.jobs.any(job => job.duty.serves(listener, targets)) {
    return serve(links, speech, deadline, others, draft)
  }

  if match_jobs(draft.jobs.map(job => job.options)) is none { return none }

  // Either someone works into one of their shared languages, or nobody does.
  shared =
    targets.first_where(target => not target.is_tactile() and draft.may_arrive(target, deadline))
  if shared is some(language) {
    sharing = draft.with_job(links, :share(language), [language], deadline)
    return serve(links, speech, deadline, others, sharing)
      else serve(links, speech, deadline, waiting, draft.delaying(language, deadline))
  }

  tactile = targets.filter(target => target.is_tactile())
  serve(links, speech, deadline, others, draft.with_job(links, :reach(listener), tactile, deadline))
}

// Fills the jobs, adding others until every interpreter has something to work from.
fn fill(links: [Link], sources: [Language], draft: Draft) -> List<Post>? {
  claim terminates

  picked = try match_jobs(draft.jobs.map(job => job.options))
  posts = List.filled_by(picked.size, at => {
    Post { duty: draft.jobs[at].duty, deadline: draft.jobs[at].deadline, link: picked[at] }
  })

  Step { at, action, .. } = next_step(draft.jobs, posts, sources) else return posts
  job = draft.jobs[at]
  match action {
    // Either the job works from one of these languages, or it doesn't.
    // allow(deep-input): each level adds a job, or takes an option or some time from one.
    :split(languages) => fill(links, sources, draft.using(at, languages))
      else fill(links, sources, draft.avoiding(at, languages))

    :relay => {
      if job.deadline == 1 { return none }
      fill(links, sources, draft.with_job(links, :feed(at), job.inputs(), job.deadline - 1))
    }

    // Either the language arrives in time, or it's no use to any job that's as urgent as this one.
    :share(language) => {
      if job.deadline > 1 {
        sharing = draft.with_job(links, :share(language), [language], job.deadline - 1)
        if fill(links, sources, sharing) is some(filled) { return filled }
      }

      fill(links, sources, draft.delaying(language, job.deadline - 1))
    }
  }
}

// What to decide about a post that has nothing to work from.
data Step { at: Size, action: Action, stage: Stage }

type Action = split(List<Language>) | relay | share(Language)

// Steps are taken in this order. A shortage of people shows once the jobs are all known, so the
// language in which each tactile relay is worked is left until last.
type Stage = forced | counting | sharing | pairing

// Returns none if every post has something to work from.
fn next_step(jobs: [Job], posts: [Post], sources: [Language]) -> Step? {
  var steps = List<Step>()
  for at, post in posts {
    if not sources.has(post.link.direction.from) and feeder_of(posts, at) is none {
      steps.push(step_for(jobs, posts, sources, at))
    }
  }

  steps.min_by(step => (Int(step.stage), posts[step.at].deadline))
}

fn step_for(jobs: [Job], posts: [Post], sources: [Language], at: Size) -> Step {
  from = posts[at].link.direction.from
  inputs = jobs[at].inputs()
  if not from.is_tactile() {
    // A job that could be in a circle is held to one language, so that the circle is tried once.
    is_held = inputs.size == 1 or jobs[at].duty is :reach(_)
    return Step { at, action: if is_held { :share(from) } else { :split([from]) }, stage: :sharing }
  }

  open = inputs.filter(input => not input.is_tactile() or sources.has(input))
  if not open.is_empty() { return Step { at, action: :split(open), stage: :counting } }

  relay = Step { at, action: :relay, stage: :forced }
  feeder = jobs.find_where(job => job.duty == :feed(at)) else return relay
  if jobs[feeder].deadline >= jobs[at].deadline { return relay }
  if not inputs.has(posts[feeder].link.direction.to) { return relay }

  can_feed = jobs[feeder].options.value.any(link => link.direction.to == from)
  Step { at, action: :split([from]), stage: if can_feed { :pairing } else { :forced } }
}
