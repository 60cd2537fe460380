// What each way of deciding more does to a draft.
part of drafts

pub spec fn is_within(distances: Distances, language: Language, links: Int) -> Bool {
  distances.get(language) is some(distance) and distance <= links
}

// No link that starts within the limit is a shortcut.
pub spec fn are_settled(
  distances: Distances,
  sources: [Language],
  links: [Link],
  limit: Int,
) -> Bool {
  (every source in sources { is_within(distances, source, 0) }) and every link in links {
    if distances.get(link.direction.from) is some(distance) and distance < limit {
      is_within(distances, link.direction.to, distance + 1)
    }
  }
}

pub spec fn is_job_from(
  draft: Draft,
  job: Job,
  links: [Link],
  duty: Duty,
  into: [Language],
  deadline: Int,
) -> Bool {
  job.duty == duty
    and job.deadline == deadline
    and job.options.value.size <= links.size
    and (job.options.value.size < links.size or every link in links { into.has(link.direction.to) })
    and every link: Link {
      job.options.value.has(link)
        == (links.has(link)
          and into.has(link.direction.to)
          and is_within(draft.distances.value, link.direction.from, deadline - 1))
    }
}

// This is where the job for the duty is, or would be added.
pub spec fn place_of(jobs: [Job], duty: Duty) -> Int {
  claim 0 <= result <= jobs.size
  claim result == jobs.size or jobs[result].duty == duty
  claim every at in 0..result { jobs[at].duty != duty }

  jobs.find_where(job => job.duty == duty) else jobs.size
}

pub spec fn is_with_job(
  before: Draft,
  after: Draft,
  links: [Link],
  duty: Duty,
  into: [Language],
  deadline: Int,
) -> Bool {
  at = place_of(before.jobs, duty)
  identical(after.distances.value, before.distances.value)
    and after.jobs.size == max(before.jobs.size, at + 1)
    and (every other in 0..before.jobs.size {
      other == at or identical(after.jobs[other], before.jobs[other])
    })
    and if before.jobs.get(at) is some(job) {
      is_job_from(
        before,
        after.jobs[at],
        job.options.value,
        duty,
        into,
        min(deadline, job.deadline),
      )
    } else {
      is_job_from(before, after.jobs[at], links, duty, into, deadline)
    }
}

// The job keeps just the options that work from the languages, or just the others.
pub spec fn is_narrowed(before: Job, after: Job, languages: [Language], are_used: Bool) -> Bool {
  after.duty == before.duty
    and after.deadline == before.deadline
    and after.options.value.size <= before.options.value.size
    and (after.options.value.size < before.options.value.size
      or every link in before.options.value { languages.has(link.direction.from) == are_used })
    and every link: Link {
      after.options.value.has(link)
        == (before.options.value.has(link) and languages.has(link.direction.from) == are_used)
    }
}

pub spec fn is_using(before: Draft, after: Draft, at: Int, languages: [Language]) -> Bool {
  identical(after.distances.value, before.distances.value)
    and after.jobs.size == before.jobs.size
    and every other, job in before.jobs {
      if other == at {
        is_narrowed(job, after.jobs[other], languages, true)
      } else {
        identical(after.jobs[other], job)
      }
    }
}

pub spec fn can_swap(jobs: [Job], first: Int, second: Int) -> Bool {
  0 <= first < jobs.size
    and 0 <= second < jobs.size
    and jobs[first].duty is :reach(_)
    and jobs[second].duty is :reach(_)
    and jobs[first].deadline == jobs[second].deadline
    and jobs[first].options.value == jobs[second].options.value
    and every job in jobs {
      if job.duty is :feed(fed) { fed != first and fed != second }
    }
}

pub spec fn is_avoiding(before: Draft, after: Draft, at: Int, languages: [Language]) -> Bool {
  identical(after.distances.value, before.distances.value)
    and after.jobs.size == before.jobs.size
    and every other, job in before.jobs {
      if other == at or can_swap(before.jobs, at, other) {
        is_narrowed(job, after.jobs[other], languages, false)
      } else {
        identical(after.jobs[other], job)
      }
    }
}

pub spec fn is_delaying(before: Draft, after: Draft, language: Language, links: Int) -> Bool {
  (after.distances.value.get(language) is some(distance) and distance == links + 1)
    and (every other: Language {
      other == language or after.distances.value.get(other) == before.distances.value.get(other)
    })
    and after.jobs.size == before.jobs.size
    and every at, job in before.jobs {
      if job.deadline <= links + 1 {
        is_narrowed(job, after.jobs[at], [language], false)
      } else {
        identical(after.jobs[at], job)
      }
    }
}
