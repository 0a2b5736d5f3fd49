// Deals a night's jobs. It drafts programs and runs each one, until it has one with a fate that
// makes a fair puzzle.
import random { Rng }
import ./job { Fate, Job }
import ./kinds { Kind }

// Jobs are dealt in hands, each with one job of every kind.
const hands_in_a_night = 16

const min_length = 30
const max_length = 180
const min_period = 18
const max_period = 72
const max_lead_in = 60

// What the player is told to expect. The numbers are written out here, so that a change to one of
// the limits above can't change the promise too.
spec fn is_as_promised(fate: Fate) -> Bool {
  match fate {
    :finishes(length) => 30 <= length <= 180
    :loops(lead_in, period) => lead_in <= 60 and 18 <= period <= 72
  }
}

spec fn is_mixed_hand(hand: [Job]) -> Bool {
  hand.size == 6
    and 2 <= hand.count(job => job.fate is :loops(_, _)) <= 4
    and every kind: Kind { hand.count(job => job.kind == kind) == 1 }
}

// The same number always gives the same jobs.
pub fn deal(night_number: Int) -> List<Job> {
  claim result.size == 96
  claim every job in result { is_as_promised(job.fate) }
  claim every hand in 0..16 { is_mixed_hand(result[6 * hand..6 * hand + 6]) }

  var rng = random.new(night_number), jobs = List<Job>()
  for dealt in 0..hands_in_a_night {
    invariant jobs.size == 6 * dealt
    invariant every hand in 0..dealt { is_mixed_hand(jobs[6 * hand..6 * hand + 6]) }

    jobs.append(deal_hand(edit rng))
  }

  jobs
}

// The number of loops varies, so counting only tells a fate once four jobs have gone the same way.
fn deal_hand(edit rng: Rng) -> List<Job> {
  claim is_mixed_hand(result)
  claim every job in result { is_as_promised(job.fate) }

  var kinds = copy Kind.all[..], hand = List<Job>()
  rng.shuffle(edit kinds)
  loop_count = rng.between(2, 4)
  for place, kind in kinds {
    invariant hand.size == place
    invariant hand.count(job => job.fate is :loops(_, _)) == min(place, loop_count)
    invariant every wanted: Kind {
      hand.count(job => job.kind == wanted) == kinds[..place].count_of(wanted)
    }

    hand.push(deal_job(kind, place < loop_count, edit rng))
  }

  rng.shuffle(edit hand)
  hand
}

fn deal_job(kind: Kind, should_loop: Bool, edit rng: Rng) -> Job {
  claim result.kind == kind and (result.fate is :loops(_, _)) == should_loop
  claim is_as_promised(result.fate)

  loop {
    draft = kind.draft(edit rng)
    job = Job.from_trial(kind, draft.program, draft.start, max_length) else continue
    if is_fair(job.fate) and (job.fate is :loops(_, _)) == should_loop { return job }
  }
}

// A job has to last long enough to be doubted, and a loop has to be short enough to be caught.
fn is_fair(fate: Fate) -> Bool {
  match fate {
    :finishes(length) => length >= min_length
    :loops(lead_in, period) => lead_in <= max_lead_in and min_period <= period <= max_period
  }
}
