// Draws a replay.
import extra/tui { Frame }
import ./machine { is_lit, lamps_per_row, row_count }
import ./night { Entry }
import ./paint { amber, bright, faint, green, ice, muted, plain, red }
import ./panels
import ./replay { CopyOutcome, Replay, copy_outcome }

// This is wider than a cabinet in the room, so that "would have finished" fits.
const job_panel_width = 23
const facts_left = 44

const nothing_dimmed = [false; row_count]

// The chart has room for the longest loop, and for the minute in which it repeats.
const chart_minutes = 73
const chart_left = 4
const chart_top = 13
const axis_row = chart_top + lamps_per_row

pub fn draw(edit frame: Frame, replay: Replay) {
  draw_header(edit frame, replay)
  frame.put_frame(0, 1, job_panel(replay))
  frame.put_frame(job_panel_width, 1, copy_panel(replay))
  draw_facts(edit frame, replay.entry)
  panels.draw_advice(edit frame, 10, replay.entry.run.job.kind)
  draw_chart(edit frame, replay)
  draw_keys(edit frame)
}

fn draw_header(edit frame: Frame, replay: Replay) {
  frame.put(1, 0, "REPLAY", amber)
  frame.put(9, 0, "minute {replay.minute} of {replay.last_minute()}", bright)
  paint.bar(edit frame, 28, 0, 24, replay.minute, replay.last_minute(), plain)
  frame.put(53, 0, replay.speed.name, muted)
  if not replay.is_playing { frame.put(62, 0, "PAUSED", amber) }
}

fn job_panel(replay: Replay) -> Frame {
  job = replay.entry.run.job
  var panel = paint.blank((job_panel_width, panels.height))
  paint.border(edit panel, :light, faint, "{replay.entry.place + 1} {job.kind.title}", bright)
  lit_style = if replay.shows_finish() { green } else { amber }
  lamps = replay.lamps_at(replay.minute)
  panels.draw_job(
    edit panel,
    job.program.goal,
    lamps,
    replay.frozen?.lamps,
    nothing_dimmed,
    lit_style,
  )
  panel.put(18, 1 + replay.charted_row, "<", ice)
  if not replay.shows_finish() {
    panel.put(2, 7, "minute {replay.minute}", muted)
  } else if replay.entry.ending is :finished {
    panel.put(2, 7, "FINISHED +{replay.minute}", green)
  } else {
    panel.put(2, 7, "would have finished", red)
  }

  // This goes in the border, so that the minute stays on show.
  if replay.matched_at is not none { panel.put(1, 8, " REPEATS FOREVER ", red) }
  panel
}

fn copy_panel(replay: Replay) -> Frame {
  title = "REPLAY'S COPY"
  frozen = replay.frozen else return panels.no_copy_panel(title)
  panels.copy_panel(
    title,
    frozen.lamps,
    live: replay.lamps_at(replay.minute),
    is_dimmed: nothing_dimmed,
    when_frozen: "frozen at {frozen.age}",
    repeat_notice: replay.matched_at.map(minute => "matched at {minute}"),
  )
}

fn draw_facts(edit frame: Frame, entry: Entry) {
  frame.put(facts_left, 1, ending_text(entry), plain)
  for at, line in fate_text(entry).lines() { frame.put(facts_left, 2 + at, line, plain) }
  if copy_outcome(entry) is some(outcome) {
    frame.put(facts_left, 5, "THE NIGHT'S COPY", bright)
    for at, line in copy_text(outcome).lines() { frame.put(facts_left, 6 + at, line, ice) }
  }
}

fn ending_text(entry: Entry) -> Text {
  match entry.ending {
    :finished => "It finished at {entry.run.age}."
    :canceled => "It was canceled at {entry.run.age}."
    :met_dawn => "It met the dawn at {entry.run.age}."
  }
}

fn fate_text(entry: Entry) -> Text {
  match entry.run.job.fate {
    :finishes(_) if entry.ending is :finished => "It earned a point for each minute."
    :finishes(length) => "Given the time, it finishes at {length}."
    :loops(lead_in, period) =>
      "Its loop begins at {lead_in}\nand first repeats at {lead_in + period}."
  }
}

fn copy_text(outcome: CopyOutcome) -> Text {
  match outcome {
    :matched(at) => "Your copy matched at {at}."
    :never_frozen => "You never froze this job."
    :frozen_too_early(at) => "Your last copy was frozen at {at},\nbefore the loop began."
    :given_up(frozen_at, due_at) => "Your last copy, frozen at {frozen_at},\nwas given up too soon.\nIt would have matched at {due_at}."
  }
}

// The minute that's shown is always in the last column.
fn draw_chart(edit frame: Frame, replay: Replay) {
  leftmost = replay.minute + 1 - chart_minutes
  first = max(leftmost, 0)
  frame.put(1, chart_top - 1, "Row {panels.row_letters[replay.charted_row]}", ice)
  frame.append(" from minute {first} to {replay.minute}, with its leftmost lamp on top", muted)
  for lamp in 0..lamps_per_row { frame.put(1, chart_top + lamp, "{lamp + 1}", muted) }
  for minute in first..=replay.minute {
    column = chart_left + minute - leftmost
    counter = replay.lamps_at(minute)[replay.charted_row]
    for lamp in 0..lamps_per_row {
      (shape, style) = if is_lit(counter, lamp) { ("■", amber) } else { ("·", faint) }
      frame.put(column, chart_top + lamp, shape, style)
    }

    is_numbered = minute % 10 == 0
    frame.put(column, axis_row, if is_numbered { "┬" } else { "─" }, muted)
    if is_numbered { frame.put(column, axis_row + 1, "{minute}", muted) }
  }

  frame.put(chart_left, axis_row + 2, "Minutes are counted from the job's admission.", muted)
}

fn draw_keys(edit frame: Frame) {
  paint.key_help(edit frame, 22, [
    ("← →", "a minute"),
    ("PgUp PgDn", "ten"),
    ("Home End", "either end"),
    ("↑ ↓", "chart another row"),
  ])
  paint.key_help(edit frame, 23, [
    ("f", "freeze a copy"),
    ("space", "play or pause"),
    ("- +", "speed"),
    ("Esc or q", "back to the report"),
  ])
}
