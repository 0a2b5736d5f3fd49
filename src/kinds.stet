// The kinds of job, and how to draft one of each. A draft has random constants, and nothing here
// knows whether it will finish: a working job and an endless one come from the same recipe.
import random { Rng }
import ./machine { Condition, Counter, Goal, Instruction, Lamps, Operation, Program, Row, all_lit }

// `advice` is what an old hand would say to watch for.
pub table Kind | title: Str | advice: Str {
  payroll      | "PAYROLL"  | "Its row counts down, and may overshoot. Beware a lamp that stays lit."
  ledger       | "LEDGER"   | "One row chases another. Beware a column where the two never agree."
  backup       | "BACKUP"   | "It climbs and slips back. Does it ever get higher than before?"
  seating      | "SEATING"  | "It fills one seat at a time. Has it been too long since the last one?"
  mailing      | "MAILING"  | "Each setback shifts a slow row. All is well if that row loses lamps."
  cipher       | "CIPHER"   | "Nobody can read these by eye. Save your frozen copy for them."
}

pub data Draft { program: Program, start: Lamps }

// The part that each row plays. The beat sets the pace, and the work row is the one in the goal.
type Roles { beat: Row, work: Row, helper: Row, spare: Row, echo: Row }

// A draft that's being written.
type Sheet { roles: Roles, instructions: List<Instruction> = [], start: Lamps = [0; 5] }

pub fn Kind.draft(self, edit rng: Rng) -> Draft {
  var rows: [Row; 5] = [0, 1, 2, 3, 4]
  rng.shuffle(edit rows)
  roles = Roles { beat: rows[0], work: rows[1], helper: rows[2], spare: rows[3], echo: rows[4] }

  var sheet = Sheet { roles }
  goal = match self {
    :payroll => sheet.write_payroll(edit rng)
    :ledger => sheet.write_ledger(edit rng)
    :backup => sheet.write_backup(edit rng)
    :seating => sheet.write_seating(edit rng)
    :mailing => sheet.write_mailing(edit rng)
    :cipher => sheet.write_cipher(edit rng)
  }

  sheet.add_echo(roles.echo, roles.beat, edit rng)

  // The first step brings the echoes into line. Without it, a copy that was frozen as a job came in
  // would never match.
  program = Program { instructions: sheet.instructions, goal }
  Draft { start: program.step(sheet.start), program }
}

fn Sheet.write_payroll(edit self, edit rng: Rng) -> Goal {
  Roles { beat, work, helper, spare, .. } = @roles
  on_beat = @add_timer(beat, rng.between(2, 6), edit rng)
  @start[work] = any_pattern(edit rng)
  @add(work, :subtract(rng.between(1, 8)), [on_beat])
  @add_echo(helper, work, edit rng)
  @add_ornament(spare, edit rng)
  :dark(work)
}

fn Sheet.write_ledger(edit self, edit rng: Rng) -> Goal {
  Roles { beat, work, helper, spare, .. } = @roles
  on_beat = @add_timer(beat, rng.between(3, 5), edit rng)
  stride_unit = rng.between(1, 4)
  for row in [work, helper] {
    @start[row] = any_pattern(edit rng)
    @add(row, :add(stride_unit * rng.between(1, 5)), [on_beat])
  }

  @add_ornament(spare, edit rng)
  :same(min(work, helper), max(work, helper))
}

// The bar gains a lamp on each beat, and loses a few at nearly the same rate.
fn Sheet.write_backup(edit self, edit rng: Rng) -> Goal {
  Roles { beat, work, helper, spare, .. } = @roles
  pace = rng.between(3, 6)
  slip = rng.between(2, 4)
  on_beat = @add_timer(beat, pace, edit rng)
  on_slip = @add_timer(helper, slip * pace + rng.between(-1, 2), edit rng)
  @add(work, :fill, [on_beat])
  for _ in 0..slip { @add(work, :drain, [on_slip]) }
  @add_ornament(spare, edit rng)
  :full(work)
}

// An usher walks along the helper row, now and then taking two steps, and lights a seat on each
// beat.
fn Sheet.write_seating(edit self, edit rng: Rng) -> Goal {
  Roles { beat, work, helper, spare, .. } = @roles
  on_beat = @add_timer(beat, rng.between(5, 14), edit rng)
  on_hurry = @add_timer(spare, rng.between(4, 30), edit rng)
  @start[helper] = 1 << rng.below(6)
  @add(helper, :roll, [])
  @add(helper, :roll, [on_hurry])
  @add(work, :light(helper), [on_beat])
  :full(work)
}

// A countdown is set back at one value, for as long as the helper row has retries left in it.
fn Sheet.write_mailing(edit self, edit rng: Rng) -> Goal {
  Roles { beat, work, helper, spare, .. } = @roles
  on_beat = @add_timer(beat, rng.between(2, 4), edit rng)
  snag = rng.between(1, 12)
  setback = rng.between(3, 8)
  @start[work] = snag + rng.between(2, 12)
  @start[helper] = any_pattern(edit rng)
  @add(work, :subtract(1), [on_beat])
  @add(helper, if rng.chance(0.5) { :drain } else { :roll }, [:shows(work, snag)])
  @add(work, :set(snag + setback), [:shows(work, snag), :any_lit(helper)])
  @add_ornament(spare, edit rng)
  :dark(work)
}

fn Sheet.write_cipher(edit self, edit rng: Rng) -> Goal {
  Roles { beat, work, helper, spare, .. } = @roles
  on_beat = @add_timer(beat, rng.between(2, 4), edit rng)
  for row in [work, helper] {
    @start[row] = any_pattern(edit rng)
    @add(row, :jumble(row, any_odd(edit rng), any_pattern(edit rng)), [on_beat])
  }

  @add_ornament(spare, edit rng)
  if rng.chance(0.5) { :dark(work) } else { :full(work) }
}

fn Sheet.add(edit self, row: Row, operation: Operation, take conditions: List<Condition>) {
  @instructions.push(Instruction { row, operation, conditions })
}

// Makes a row count off minutes, and returns a condition that holds once in each period.
fn Sheet.add_timer(edit self, row: Row, period: Counter, edit rng: Rng) -> Condition {
  @start[row] = rng.below(period)
  @add(row, :count_to(period - 1), [])
  :shows(row, 0)
}

// Makes a row flicker in time with another, to no purpose.
fn Sheet.add_echo(edit self, row: Row, source: Row, edit rng: Rng) {
  @add(row, :jumble(source, any_odd(edit rng), any_pattern(edit rng)), [])
}

// Makes a row go around by itself, to no purpose.
fn Sheet.add_ornament(edit self, row: Row, edit rng: Rng) {
  (operation, start): (Operation, Counter) = match rng.below(3) {
    0 => (:roll, any_pattern(edit rng))
    1 => (:twist, (1 << rng.below(6)) - 1)
    else => (:add(8 * rng.between(1, 7)), any_pattern(edit rng))
  }

  @start[row] = start
  @add(row, operation, [])
}

// Returns a row with some lamps lit and some dark.
fn any_pattern(edit rng: Rng) -> Counter { rng.between(1, all_lit - 1) }

// Multiplying by an odd number loses nothing, so a row that's jumbled by one keeps changing.
fn any_odd(edit rng: Rng) -> Counter { 2 * rng.between(1, 31) + 1 }
