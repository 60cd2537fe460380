// Searches for a plan. It works back from the listeners to decide which jobs there are, and leaves
// it to a matching to say who does them. So interpreters who could swap places cost it nothing.
import ./bookings { RelayLength }
import ./chains { Chain, Link }
import ./languages { Language }
import ./matching { Options, match_jobs }
import ./plans { Plan, Speech, is_chain_for, is_plan_for, is_simultaneous }

// One link into a language that can be seen or heard serves everyone. One into a tactile language
// is for a single listener, or for whoever has another job.
type Duty = share(Language) | reach(listener: Size) | feed(job: Size)

// A job's link may be no further along a chain than its deadline, counting from 1.
data Job { duty: Duty, deadline: RelayLength, options: Options }

// A job that has been filled.
data Post { duty: Duty, deadline: RelayLength, link: Link }

// For each language that the speech might get into, it takes at least this many links.
type Distances = Map<Language, Size>

// What one branch of the search has decided.
data Draft { jobs: List<Job>, distances: Frozen<Distances> }

pub fn find_plan(links: [Link], speech: Speech) -> Plan? {
  claim if result is some(plan) { is_plan_for(plan, links, speech) }
  claim if result is none {
    every other: Plan { not is_plan_for(other, links, speech) }
  }

  search(links, speech, [])
}

// Finds a plan that has the wanted chains, if they're shortest ones and there is such a plan, and
// otherwise any plan.
pub fn plan_around(wanted: [Chain?], links: [Link], speech: Speech) -> Plan? {
  proved require can_be_wanted(wanted, links, speech)
  claim if result is some(plan) { is_plan_for(plan, links, speech) }
  claim if result is none {
    every other: Plan { not is_plan_for(other, links, speech) }
  }

  if search(links, speech, jobs_in(wanted)) is some(found) {
    plan = List.filled_by(found.size, listener => wanted[listener] else found[listener])
    if is_simultaneous(plan) { return plan }
  }

  find_plan(links, speech)
}

pub spec fn can_be_wanted(wanted: [Chain?], links: [Link], speech: Speech) -> Bool {
  wanted.size == speech.audience.size and every listener, wish in wanted {
    if wish is some(chain) { is_chain_for(chain, links, speech, listener) }
  }
}

// Makes a job for each link in the chains, with that link as its only option.
fn jobs_in(wanted: [Chain?]) -> List<Job> {
  var jobs = List<Job>()
  for listener, wish in wanted {
    chain = wish else continue
    var next = Duty.reach(listener)
    for at, link in reverse chain {
      if jobs.find_where(job => job.options.value.has(link)) is some(known) {
        jobs[known].deadline = min(jobs[known].deadline, at + 1)
        next = :feed(known)
      } else {
        duty = if link.direction.to.is_tactile() { next } else { :share(link.direction.to) }
        next = :feed(jobs.size)
        jobs.push(Job { duty, deadline: at + 1, options: Frozen.of([link]) })
      }
    }
  }

  jobs
}

// Adds to the jobs until they make a plan.
fn search(links: [Link], speech: Speech, take jobs: List<Job>) -> Plan? {
  // Jobs that feed each other in a circle are given up when their deadlines run out, so those are
  // no later than a chain of the whole team would need.
  people = Set.of(links.map(link => link.interpreter))
  deadline = min(speech.max_links, max(people.size, 1))
  draft = Draft { jobs, distances: Frozen.of(distances_from(speech.sources, links)) }

  // Those with the fewest languages leave the fewest choices, and may serve the others too.
  listeners = List.filled_by(speech.audience.size, listener => listener)
  waiting = listeners.sorted_by(listener => speech.audience[listener]?.size else 0)
  posts = try serve(links, speech, deadline, waiting, draft)
  listeners.map(listener => chain_to(posts, speech, listener))
}

fn distances_from(sources: [Language], links: [Link]) -> Distances {
  var distances = Distances()
  for source in sources { distances[source] = 0 }

  for distance in 0..links.size {
    size_before = distances.size
    for link in links {
      if distances.get(link.direction.from) == distance and not distances.has(link.direction.to) {
        distances[link.direction.to] = distance + 1
      }
    }

    if distances.size == size_before { break }
  }

  distances
}

fn Draft.may_arrive(self, language: Language, max_links: Int) -> Bool {
  @distances.value.get(language) is some(distance) and distance <= max_links
}

// Makes sure that each waiting listener has a job that serves them, and then fills the jobs.
fn serve(
  links: [Link],
  speech: Speech,
  deadline: RelayLength,
  waiting: [Int],
  draft: Draft,
) -> List<Post>? {
  claim terminates

  listener = waiting.first() else return fill(links, speech.sources, draft)
  others = waiting[1..]

  // allow(deep-input): each level serves a listener, or rules out one of their languages.
  targets = speech.audience[listener] else return serve(links, speech, deadline, others, draft)
  if draft.jobs.any(job => job.duty.serves(listener, targets)) {
    return serve(links, speech, deadline, others, draft)
  }

  if match_jobs(draft.jobs.map(job => job.options)) is none { return none }

  // Either someone works into one of their shared languages, or nobody does.
  shared =
    targets.first_where(target => not target.is_tactile() and draft.may_arrive(target, deadline))
  if shared is some(language) {
    sharing = draft.with_job(links, :share(language), [language], deadline)
    return serve(links, speech, deadline, others, sharing)
      else serve(links, speech, deadline, waiting, draft.delaying(language, deadline))
  }

  tactile = targets.filter(target => target.is_tactile())
  serve(links, speech, deadline, others, draft.with_job(links, :reach(listener), tactile, deadline))
}

fn Duty.serves(self, listener: Size, targets: [Language]) -> Bool {
  match self {
    :share(language) => targets.has(language)
    :reach(reached) => reached == listener
    :feed(_) => false
  }
}

// Fills the jobs, adding others until every interpreter has something to work from.
fn fill(links: [Link], sources: [Language], draft: Draft) -> List<Post>? {
  claim terminates

  picked = try match_jobs(draft.jobs.map(job => job.options))
  posts = List.filled_by(picked.size, at => {
    Post { duty: draft.jobs[at].duty, deadline: draft.jobs[at].deadline, link: picked[at] }
  })

  Step { at, action, .. } = next_step(draft.jobs, posts, sources) else return posts
  job = draft.jobs[at]
  match action {
    // Either the job works from one of these languages, or it doesn't.
    // allow(deep-input): each level adds a job, or takes an option or some time from one.
    :split(languages) => fill(links, sources, draft.using(at, languages))
      else fill(links, sources, draft.avoiding(at, languages))

    :relay => {
      if job.deadline == 1 { return none }
      fill(links, sources, draft.with_job(links, :feed(at), job.inputs(), job.deadline - 1))
    }

    // Either the language arrives in time, or it's no use to any job that's as urgent as this one.
    :share(language) => {
      if job.deadline > 1 {
        sharing = draft.with_job(links, :share(language), [language], job.deadline - 1)
        if fill(links, sources, sharing) is some(filled) { return filled }
      }

      fill(links, sources, draft.delaying(language, job.deadline - 1))
    }
  }
}

// What to decide about a post that has nothing to work from.
data Step { at: Size, action: Action, stage: Stage }

type Action = split(List<Language>) | relay | share(Language)

// Steps are taken in this order. A shortage of people shows once the jobs are all known, so the
// language in which each tactile relay is worked is left until last.
type Stage = forced | counting | sharing | pairing

// Returns none if every post has something to work from.
fn next_step(jobs: [Job], posts: [Post], sources: [Language]) -> Step? {
  var steps = List<Step>()
  for at, post in posts {
    if not sources.has(post.link.direction.from) and feeder_of(posts, at) is none {
      steps.push(step_for(jobs, posts, sources, at))
    }
  }

  steps.min_by(step => (Int(step.stage), posts[step.at].deadline))
}

fn step_for(jobs: [Job], posts: [Post], sources: [Language], at: Size) -> Step {
  from = posts[at].link.direction.from
  inputs = jobs[at].inputs()
  if not from.is_tactile() {
    // A job that could be in a circle is held to one language, so that the circle is tried once.
    is_held = inputs.size == 1 or jobs[at].duty is :reach(_)
    return Step { at, action: if is_held { :share(from) } else { :split([from]) }, stage: :sharing }
  }

  open = inputs.filter(input => not input.is_tactile() or sources.has(input))
  if not open.is_empty() { return Step { at, action: :split(open), stage: :counting } }

  relay = Step { at, action: :relay, stage: :forced }
  feeder = jobs.find_where(job => job.duty == :feed(at)) else return relay
  if jobs[feeder].deadline >= jobs[at].deadline { return relay }
  if not inputs.has(posts[feeder].link.direction.to) { return relay }

  can_feed = jobs[feeder].options.value.any(link => link.direction.to == from)
  Step { at, action: :split([from]), stage: if can_feed { :pairing } else { :forced } }
}

// Lists the languages that the job might work from.
fn Job.inputs(self) -> List<Language> {
  var inputs = List<Language>()
  for link in @options.value { inputs.push_unique(link.direction.from) }
  inputs
}

fn feeder_of(posts: [Post], at: Size) -> Size? {
  from = posts[at].link.direction.from
  duty: Duty = if from.is_tactile() { :feed(at) } else { :share(from) }
  posts.find_where(
    post => post.deadline < posts[at].deadline
      and post.duty == duty
      and post.link.direction.to == from
  )
}

// Adds a job that works into one of the languages. If there's one for that duty, it's hurried.
fn Draft.with_job(
  self,
  links: [Link],
  duty: Duty,
  into: [Language],
  deadline: RelayLength,
) -> Draft {
  var jobs = copy @jobs
  if jobs.find_where(job => job.duty == duty) is some(at) {
    jobs[at] = @job_from(jobs[at].options.value, duty, into, min(deadline, jobs[at].deadline))
  } else {
    jobs.push(@job_from(links, duty, into, deadline))
  }

  Draft { jobs, distances: @distances }
}

// The options that are nearest the speaker come first, since they need the fewest other jobs.
fn Draft.job_from(self, links: [Link], duty: Duty, into: [Language], deadline: RelayLength) -> Job {
  var options = links.filter(
    link => into.has(link.direction.to) and @may_arrive(link.direction.from, deadline - 1)
  )
  options.sort_by(link => @distances.value.get(link.direction.from) else 0)
  Job { duty, deadline, options: Frozen.of(options) }
}

// Supposes that the job works from one of the languages.
fn Draft.using(self, at: Size, languages: [Language]) -> Draft {
  var jobs = copy @jobs
  options = jobs[at].options.value.filter(link => languages.has(link.direction.from))
  jobs[at].options = Frozen.of(options)
  Draft { jobs, distances: @distances }
}

// Supposes that it can't. Then nor can any twin of it, since the two could swap their chains.
fn Draft.avoiding(self, at: Size, languages: [Language]) -> Draft {
  jobs = List.filled_by(@jobs.size, other => {
    if other == at or are_twins(@jobs, at, other) {
      @jobs[other].without(languages)
    } else {
      @jobs[other]
    }
  })

  Draft { jobs, distances: @distances }
}

// True if nothing tells the two jobs apart, except which listener they reach.
fn are_twins(jobs: [Job], first: Size, second: Size) -> Bool {
  jobs[first].duty is :reach(_)
    and jobs[second].duty is :reach(_)
    and jobs[first].deadline == jobs[second].deadline
    and jobs[first].options.value == jobs[second].options.value
    and not jobs.any(job => job.duty == :feed(first) or job.duty == :feed(second))
}

fn Job.without(self, languages: [Language]) -> Job {
  options = @options.value.filter(link => not languages.has(link.direction.from))
  Job { ..self, options: Frozen.of(options) }
}

// Supposes that it takes more than this many links to get into the language.
fn Draft.delaying(self, language: Language, links: Size) -> Draft {
  var distances = copy @distances.value
  distances[language] = links + 1
  jobs = @jobs.map(job => if job.deadline <= links + 1 { job.without([language]) } else { job })
  Draft { jobs, distances: Frozen.of(distances) }
}

fn chain_to(posts: [Post], speech: Speech, listener: Size) -> Chain {
  targets = speech.audience[listener] else return []
  var paths = List<List<Size>>()
  for at, post in posts {
    if post.duty.serves(listener, targets) { paths.push(path_to(posts, speech.sources, at)) }
  }

  path = paths.min_by(each => each.size) else panic("every listener is served")
  path.map(at => posts[at].link)
}

// Lists the posts that the speech passes through, up to this one.
fn path_to(posts: [Post], sources: [Language], at: Size) -> List<Size> {
  claim terminates

  if sources.has(posts[at].link.direction.from) { return [at] }
  feeder = feeder_of(posts, at) else panic("every post has something to work from")

  // allow(deep-input): each level is another member of the team.
  path_to(posts, sources, feeder) + [at]
}
