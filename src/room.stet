// Draws the machine room. Nothing here may look at a job's fate, which is the player's to guess.
// `hides_every_fate` proves that nothing does.
part room_secrecy

import extra/tui { Frame }
import ./app { App }
import ./cabinet { Cabinet }
import ./job { Run }
import ./kinds { Kind }
import ./night { Entry, Minute, Night, Place, cabinet_count, clock_time, night_minutes }
import ./paint { amber, bright, faint, green, ice, muted, plain, red }
import ./panels
import ./speed { Speed }

// The cabinets stand in two rows, with a column of other panels to their right.
pub const cabinets_across = 3

// The helpers that have loops are given only what they show, which lets the proof skip over them.
pub fn draw(edit frame: Frame, app: App) {
  night = app.night
  draw_header(edit frame, night.minute, night.score, app.speed, app.is_paused)
  put_cabinets(edit frame, cabinet_panels(night, app.selected))
  put_panel(edit frame, cabinets_across, 0, copy_panel(night))
  put_panel(edit frame, cabinets_across, 1, queue_panel(night.queue.map(job => job.kind)))
  panels.draw_advice(edit frame, 19, night.cabinets[app.selected]?.run.job.kind)
  frame.put(1, 20, last_log_line(night), muted)
  if app.screen is :confirming_quit {
    draw_quit_question(edit frame)
  } else {
    draw_keys(edit frame)
  }
}

fn draw_quit_question(edit frame: Frame) {
  frame.put(1, 22, "Go home before morning? There will be no report.", amber)
  paint.key_help(edit frame, 23, [("y", "quit"), ("n", "stay")])
}

fn draw_keys(edit frame: Frame) {
  paint.key_help(edit frame, 22, [
    ("1-6 or arrows", "choose"),
    ("f", "freeze a copy"),
    ("a-e", "dim a row"),
    ("x", "cancel job"),
  ])
  paint.key_help(edit frame, 23, [
    ("space", "pause"),
    ("- +", "speed"),
    ("?", "help"),
    ("q", "quit"),
  ])
}

fn put_panel(edit frame: Frame, across: Size, down: Size, panel: Frame) {
  frame.put_frame(across * panels.width, 1 + down * panels.height, panel)
}

fn put_cabinets(edit frame: Frame, cabinets: [Frame]) {
  for place, panel in cabinets {
    put_panel(edit frame, place % cabinets_across, place / cabinets_across, panel)
  }
}

fn draw_header(edit frame: Frame, minute: Minute, score: Size, speed: Speed, is_paused: Bool) {
  frame.put(1, 0, "WILL IT EVER FINISH", amber)
  frame.put(22, 0, clock_time(minute), bright)
  paint.bar(edit frame, 28, 0, 24, minute, night_minutes, plain)
  if is_paused { frame.put(53, 0, "PAUSED", amber) } else { frame.put(53, 0, speed.name, muted) }
  frame.put(62, 0, "Score {score}", green)
}

fn cabinet_panels(night: Night, selected: Place) -> List<Frame> {
  List.filled_by(
    cabinet_count,
    place => cabinet_panel(night.cabinets[place], place, place == selected),
  )
}

fn cabinet_panel(occupant: Cabinet?, place: Place, is_selected: Bool) -> Frame {
  var panel = panels.blank()
  weight: paint.Border = if is_selected { :heavy } else { :light }
  border_style = if is_selected { bright } else { faint }
  cabinet = occupant else {
    paint.border(edit panel, weight, border_style, "{place + 1}", muted)
    panel.put(2, 3, "The queue has", muted)
    panel.put(2, 4, "run out.", muted)
    return panel
  }

  run = cabinet.run
  title = "{place + 1} {run.job.kind.title}"
  paint.border(edit panel, weight, border_style, title, if is_selected { bright } else { plain })

  lit_style = if cabinet.is_running() { amber } else { green }
  panels.draw_job(
    edit panel,
    run.job.program.goal,
    run.lamps,
    cabinet.frozen?.lamps,
    cabinet.is_dimmed,
    lit_style,
  )
  if not cabinet.is_running() {
    panel.put(2, 7, "FINISHED +{run.age}", green)
  } else if cabinet.has_repeated() {
    panel.put(2, 7, "REPEATS FOREVER", red)
  } else {
    panel.put(2, 7, "ran {run.age} min", muted)
    if cabinet.frozen is not none { panel.put(14, 7, "copy", ice) }
  }

  panel
}

fn copy_panel(night: Night) -> Frame {
  holder = night.cabinets.find_where(cabinet => cabinet?.frozen is not none)
  place = holder else return panels.no_copy_panel("FROZEN COPY")
  cabinet = night.cabinets[place] else panic("that cabinet has the copy")
  frozen = cabinet.frozen else panic("that cabinet has the copy")

  panels.copy_panel(
    "COPY OF {place + 1}",
    frozen.lamps,
    live: cabinet.run.lamps,
    is_dimmed: cabinet.is_dimmed,
    when_frozen: "{cabinet.minutes_occupied() - frozen.age} min ago",
    repeat_notice: if cabinet.has_repeated() { "job has repeated" } else { none },
  )
}

fn queue_panel(kinds: [Kind]) -> Frame {
  var panel = panels.blank()
  paint.border(edit panel, :light, faint, "QUEUE", plain)
  for at, kind in kinds.first_items(5) {
    panel.put(2, 1 + at, kind.title, if at == 0 { plain } else { muted })
  }

  panel.put(2, 7, "{kinds.size} waiting", muted)
  panel
}

fn last_log_line(night: Night) -> Text {
  claim never panics

  entry = night.log.last() else return ""
  what = match entry.ending {
    :finished => "finished"
    :canceled => "was canceled"
    :met_dawn => panic("a job that meets the dawn is never in the log")
  }

  job = "{entry.run.job.kind.title} in cabinet {entry.place + 1}"
  "{clock_time(entry.minute)}  {job} {what} after {entry.run.age} min."
}
