// Why each step of the search brings it nearer an end, and leaves only jobs that can be worked.
part of planning

// Each branch of the step adds a job, or takes an option or some time from one.
spec fn is_useful(step: Step, jobs: [Job], sources: [Language]) -> Bool {
  job = jobs.get(step.at) else return false
  match step.action {
    :split(languages) => (any link in job.options.value { languages.has(link.direction.from) })
      and any link in job.options.value { not languages.has(link.direction.from) }
    :relay => needs_relay(job, sources)
      and if jobs.get(place_of(jobs, :feed(step.at))) is some(feeder) {
        feeder.deadline >= job.deadline or any fed in feeder.options.value {
          every link in job.options.value { link.direction.from != fed.direction.to }
        }
      }
    :share(language) => not language.is_tactile()
      and not sources.has(language)
      and (any link in job.options.value { link.direction.from == language })
      and asks_more(jobs, :share(language), [language], job.deadline - 1)
  }
}

// There's no job for the duty yet, or this would hurry it or take an option from it.
spec fn asks_more(jobs: [Job], duty: Duty, into: [Language], deadline: Int) -> Bool {
  job = jobs.get(place_of(jobs, duty)) else return true
  job.deadline > deadline or any link in job.options.value { not into.has(link.direction.to) }
}

spec fn is_successor(before: [Job], after: [Job], links: [Link], speech: Speech) -> Bool {
  are_suitable(after, links, speech) and keeps_duties(before, after)
}

spec fn is_progress(before: [Job], after: [Job]) -> Bool {
  after.size > before.size or after.size == before.size and leeway(after) < leeway(before)
}

spec fn is_no_looser(before: Job, after: Job) -> Bool {
  after.deadline <= before.deadline and after.options.value.size <= before.options.value.size
}

// There are no more jobs than links, since each has a different one.
proof fn posts_are_suitable(posts: [Post], jobs: [Job], links: [Link], speech: Speech) {
  require are_posts_for(posts, jobs), are_suitable(jobs, links, speech)
  claim every post in posts { suits(post.link, post.duty, post.deadline, links, speech) }
  claim every job in jobs { job.deadline <= speech.max_links }
  claim jobs.size <= links.size

  pigeonhole(posts, post => post.link, links)
}

spec fn can_do(duty: Duty, into: [Language], speech: Speech) -> Bool {
  every language in into {
    match duty {
      :share(shared) => language == shared and not language.is_tactile()
      :reach(listener) =>
        speech.audience.get(listener) is some(some(targets)) and targets.has(language)
      :feed(_) => true
    }
  }
}

proof fn job_is_suitable(
  before: Draft,
  after: Draft,
  links: [Link],
  speech: Speech,
  duty: Duty,
  into: [Language],
  deadline: Int,
) {
  require are_suitable(before.jobs, links, speech), can_do(duty, into, speech)
  require deadline <= speech.max_links, is_with_job(before, after, links, duty, into, deadline)
  claim is_successor(before.jobs, after.jobs, links, speech)
  claim after.jobs[place_of(before.jobs, duty)].duty == duty
}

proof fn feeding_is_progress(
  before: Draft,
  after: Draft?,
  links: [Link],
  speech: Speech,
  duty: Duty,
  into: [Language],
  deadline: Int,
) {
  require are_suitable(before.jobs, links, speech), can_do(duty, into, speech)
  require deadline <= speech.max_links, asks_more(before.jobs, duty, into, deadline)
  require if after is some(draft) { is_with_job(before, draft, links, duty, into, deadline) }
  claim if after is some(draft) {
    is_successor(before.jobs, draft.jobs, links, speech) and is_progress(before.jobs, draft.jobs)
  }
}

proof fn avoiding_is_progress(
  before: Draft,
  after: Draft,
  links: [Link],
  speech: Speech,
  at: Size,
  languages: [Language],
) {
  require are_suitable(before.jobs, links, speech), at < before.jobs.size
  require any link in before.jobs[at].options.value { languages.has(link.direction.from) }
  require is_avoiding(before, after, at, languages)
  claim is_successor(before.jobs, after.jobs, links, speech), is_progress(before.jobs, after.jobs)
}

proof fn delay_is_progress(
  before: Draft,
  after: Draft,
  links: [Link],
  speech: Speech,
  language: Language,
  deadline: Int,
) {
  require are_suitable(before.jobs, links, speech), is_delaying(before, after, language, deadline)
  claim is_successor(before.jobs, after.jobs, links, speech)
  claim every at, job in before.jobs {
    every link in job.options.value {
      if job.deadline <= deadline + 1 and link.direction.from == language {
        is_progress(before.jobs, after.jobs)
      }
    }
  } by {
    prove not is_no_looser(after.jobs[at], job)
  }
}

// Counts the next listener's languages that the speech might still get into.
spec fn choices_left(speech: Speech, waiting: [Size], draft: Draft, deadline: Int) -> Int {
  claim result >= 0

  listener = waiting.first() else return 0
  some(some(targets)) = speech.audience.get(listener) else return 0
  count_within(draft, targets, deadline)
}

spec fn count_within(draft: Draft, targets: [Language], deadline: Int) -> Int {
  targets.count(target => is_within(draft.distances.value, target, deadline))
}
