// Deals a night's jobs. It drafts programs and runs each one, until it has one with a fate that
// makes a fair puzzle.
import random { Rng }
import ./job { Fate, Job }
import ./kinds { Kind }

// Jobs are dealt in hands, each with one job of every kind.
const hands_in_a_night = 16

const min_length = 30
const max_length = 180
const min_period = 18
const max_period = 72
const max_lead_in = 60

// The same number always gives the same jobs.
pub fn deal(night_number: Int) -> List<Job> {
  var rng = random.new(night_number), jobs = List<Job>()
  for _ in 0..hands_in_a_night { jobs.append(deal_hand(edit rng)) }
  jobs
}

// The number of loops varies, so that the last job's fate can't be told by counting the others.
fn deal_hand(edit rng: Rng) -> List<Job> {
  var kinds = copy Kind.all[..], hand = List<Job>()
  rng.shuffle(edit kinds)
  loop_count = rng.between(2, 4)
  for place, kind in kinds { hand.push(deal_job(kind, place < loop_count, edit rng)) }
  rng.shuffle(edit hand)
  hand
}

fn deal_job(kind: Kind, should_loop: Bool, edit rng: Rng) -> Job {
  loop {
    draft = kind.draft(edit rng)
    job = Job.from_trial(kind, draft.program, draft.start, max_length) else continue
    if is_fair(job.fate) and (job.fate is :loops(_, _)) == should_loop { return job }
  }
}

// A job has to last long enough to be doubted, and a loop has to be short enough to be caught.
fn is_fair(fate: Fate) -> Bool {
  match fate {
    :finishes(length) => length >= min_length
    :loops(lead_in, period) => lead_in <= max_lead_in and min_period <= period <= max_period
  }
}
