// Which screen is shown, and what each key does there.
import extra/term_ui as ui
import extra/tui { Frame, Key }
import ./app { App, Exit, Morning, random_night }
import ./briefing
import ./paint
import ./replay { Replay }
import ./replay_screen
import ./report_list { ReportList }
import ./report_screen
import ./room
import ./speed { Speed }

// This runs again after every key or timer, so the state only changes inside a handler.
pub fn show(edit app: App) {
  ui.with_size((columns, rows) => {
    // The lamps are a job's entire state, so the night waits unless all of them can be seen.
    if columns < paint.columns or rows < paint.rows { return ask_for_space() }
    match edit app.screen {
      :briefing => show_briefing(edit app)
      :room => show_room(edit app)
      :confirming_quit => show_quit_question(edit app)
      :morning(morning) => if show_morning(edit morning, app.number, app.speed) is some(exit) {
        leave_report(edit app, exit)
      }
    }
  })
}

fn ask_for_space() {
  ui.text(
    "The night will wait until the terminal is {paint.columns} by {paint.rows}. Press q to quit."
  )
  if ui.is_pressed(:char('q')) { ui.quit() }
}

fn centered(draw: fn(edit Frame)) {
  ui.canvas((edit frame) => {
    var screen = paint.blank((paint.columns, paint.rows))
    draw(edit screen)
    frame = paint.blank((frame.columns, frame.rows))
    left = max(frame.columns - screen.columns, 0) / 2
    top = max(frame.rows - screen.rows, 0) / 2
    frame.put_frame(left, top, screen)
  })
}

fn show_briefing(edit app: App) {
  centered((edit frame) => briefing.draw(edit frame, app.number))
  if ui.is_pressed(:char(' ')) or ui.is_pressed(:enter) or ui.is_pressed(:escape) {
    app.screen = :room
  }

  if ui.is_pressed(:char('q')) {
    if app.night.minute == 0 { ui.quit() } else { app.screen = :confirming_quit }
  }
}

// q is next to the keys that are pressed all night, so one slip mustn't end the game.
fn show_quit_question(edit app: App) {
  centered((edit frame) => room.draw(edit frame, app))
  if ui.is_pressed(:char('y')) { ui.quit() }
  if ui.is_pressed(:char('n')) or ui.is_pressed(:escape) { app.screen = :room }
}

fn show_room(edit app: App) {
  centered((edit frame) => room.draw(edit frame, app))
  if ui.is_pressed(:char('q')) { app.screen = :confirming_quit }
  if ui.is_pressed(:char('?')) { app.screen = :briefing }
  selection_keys(edit app)
  if ui.is_pressed(:char('f')) { app.night.freeze(app.selected) }
  if ui.is_pressed(:char('x')) { app.night.cancel(app.selected) }
  for row, letter in ['a', 'b', 'c', 'd', 'e'] {
    if ui.is_pressed(:char(letter)) { app.night.toggle_dimming(app.selected, row) }
  }

  run_clock(edit app)
}

fn selection_keys(edit app: App) {
  for place, digit in ['1', '2', '3', '4', '5', '6'] {
    if ui.is_pressed(:char(digit)) { app.selected = place }
  }

  if ui.is_pressed(:left) { app.move_selection(-1) }
  if ui.is_pressed(:right) { app.move_selection(1) }
  if ui.is_pressed(:up) { app.move_selection(-room.cabinets_across) }
  if ui.is_pressed(:down) { app.move_selection(room.cabinets_across) }
}

fn run_clock(edit app: App) {
  if ui.is_pressed(:char(' ')) { app.is_paused = not app.is_paused }
  speed_keys(edit app.speed)
  if not app.is_paused and ui.every("minute", app.speed.minute) { app.pass_minute() }
}

fn speed_keys(edit speed: Speed) {
  if ui.is_pressed(:char('-')) { speed = speed.slower() }
  if ui.is_pressed(:char('+')) or ui.is_pressed(:char('=')) { speed = speed.faster() }
}

// Returns the way out, once the player has confirmed one.
fn show_morning(edit morning: Morning, night_number: Int, speed: Speed) -> Exit? {
  match edit morning.screen {
    :report => show_report(edit morning, night_number, speed)
    :confirming_exit(exit) => return show_exit_question(edit morning, night_number, copy exit)
    :replay(replay) => {
      show_replay(edit replay)
      if ui.is_pressed(:escape) or ui.is_pressed(:char('q')) { morning.screen = :report }
    }
  }

  none
}

fn show_report(edit morning: Morning, night_number: Int, speed: Speed) {
  centered((edit frame) => report_screen.draw(edit frame, morning, night_number))
  list_keys(edit morning.list)
  if ui.is_pressed(:enter) and morning.list.selected_entry() is some(entry) {
    morning.screen = :replay(Replay.new(entry, speed))
  }

  if ui.is_pressed(:char('n')) { morning.screen = :confirming_exit(:another_night) }
  if ui.is_pressed(:char('q')) { morning.screen = :confirming_exit(:quit) }
}

fn list_keys(edit list: ReportList) {
  if ui.is_pressed(:up) { list.move_one_job(:up) }
  if ui.is_pressed(:down) { list.move_one_job(:down) }
  if ui.is_pressed(:page_up) { list.move_one_page(:up) }
  if ui.is_pressed(:page_down) { list.move_one_page(:down) }
}

fn show_exit_question(edit morning: Morning, night_number: Int, exit: Exit) -> Exit? {
  centered((edit frame) => report_screen.draw(edit frame, morning, night_number))
  if ui.is_pressed(:char('y')) { return exit }
  if ui.is_pressed(:char('n')) or ui.is_pressed(:escape) { morning.screen = :report }
  none
}

fn leave_report(edit app: App, exit: Exit) {
  match exit {
    :quit => ui.quit()
    :another_night => app = App { ..App.new(random_night()), screen: :room, speed: app.speed }
  }
}

// This is given the replay alone, so that no key can change the report or the room.
fn show_replay(edit replay: Replay) {
  centered((edit frame) => replay_screen.draw(edit frame, replay))
  steps: [(Key, Int); 4] = [(:left, -1), (:right, 1), (:page_up, -10), (:page_down, 10)]
  for (key, minutes) in steps {
    if ui.is_pressed(key) { replay.go_to(replay.minute + minutes) }
  }

  if ui.is_pressed(:home) { replay.go_to(0) }
  if ui.is_pressed(:end) { replay.go_to(replay.last_minute()) }
  if ui.is_pressed(:up) { replay.chart(replay.charted_row - 1) }
  if ui.is_pressed(:down) { replay.chart(replay.charted_row + 1) }
  if ui.is_pressed(:char('f')) { replay.freeze() }
  if ui.is_pressed(:char(' ')) { replay.toggle_play() }
  speed_keys(edit replay.speed)
  if replay.is_playing and ui.every("replay", replay.speed.minute) { replay.play_minute() }
}
