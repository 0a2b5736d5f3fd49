// Draws a replay.
import extra/tui { Frame }
import ./machine { row_count }
import ./paint { amber, bright, faint, green, muted, plain, red }
import ./replay { Replay }
import ./room

const panel_size = (23, 9)

pub fn draw(edit frame: Frame, replay: Replay) {
  draw_header(edit frame, replay)
  frame.put_frame(0, 1, job_panel(replay))
  room.draw_advice(edit frame, 10, replay.entry.run.job.kind)
  draw_keys(edit frame)
}

fn draw_header(edit frame: Frame, replay: Replay) {
  frame.put(1, 0, "REPLAY", amber)
  frame.put(9, 0, "minute {replay.minute} of {replay.last_minute()}", bright)
  paint.bar(edit frame, 28, 0, 24, replay.minute, replay.last_minute(), plain)
  frame.put(53, 0, replay.speed.name, muted)
  if not replay.is_playing { frame.put(62, 0, "PAUSED", amber) }
}

fn job_panel(replay: Replay) -> Frame {
  job = replay.entry.run.job
  var panel = paint.blank(panel_size)
  paint.border(edit panel, :light, faint, "{replay.entry.place + 1} {job.kind.title}", bright)
  room.draw_row_letters(edit panel, job.program.goal)
  lit_style = if replay.shows_finish() { green } else { amber }
  room.draw_lamps(edit panel, replay.lamps_at(replay.minute), [false; row_count], lit_style)
  panel.put(2, 6, room.goal_text(job.program.goal), plain)
  if not replay.shows_finish() {
    panel.put(2, 7, "minute {replay.minute}", muted)
  } else if replay.entry.ending is :finished {
    panel.put(2, 7, "FINISHED +{replay.minute}", green)
  } else {
    panel.put(2, 7, "would have finished", red)
  }

  panel
}

fn draw_keys(edit frame: Frame) {
  paint.key_help(edit frame, 22, [
    ("← →", "one minute"),
    ("PgUp PgDn", "ten minutes"),
    ("Home End", "to either end"),
  ])
  paint.key_help(edit frame, 23, [
    ("space", "play or pause"),
    ("- +", "speed"),
    ("Esc or q", "back to the report"),
  ])
}
