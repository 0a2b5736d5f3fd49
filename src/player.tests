// Plays the game for a test, and reads its screens. A Session runs the view with no terminal.
import extra/term_ui as ui
import extra/tui { Frame }
import ./app { App }
import ./dealer
import ./eyes { Chart, Panel, cabinet_at, chart_in, copy_in, facts_in, replayed_job, replays_copy }
import ./job { Job }
import ./machine { Lamps }
import ./night { Night, Place }
import ./report { Report }
import ./samples { working }
import ./view

pub const up = "\x1b[A"
pub const down = "\x1b[B"
pub const right = "\x1b[C"
pub const left = "\x1b[D"
pub const page_up = "\x1b[5~"
pub const page_down = "\x1b[6~"
pub const home = "\x1b[H"
pub const end = "\x1b[F"
pub const enter = "\r"
pub const escape = "\x1b"

pub data Player { app: App, session: ui.Session }

pub fn playing(take jobs: List<Job>) -> Player {
  var player = Player {
    app: App { number: 1, night: Night.new(jobs), dealt: jobs, screen: :room },
    session: ui.Session.new((80, 24)),
  }

  _ = player.screen()
  player
}

// The room on night 1, paused at 22:00.
pub fn paused_night_one() -> Player {
  var player = playing(dealer.deal(1))
  player.press(" ")
  player
}

// Plays these jobs until dawn. Each move has the minute of the night, and the keys to press then.
pub fn played(take jobs: List<Job>, moves: [(Int, Str)]) -> Player {
  var player = playing(jobs)
  for (minute, keys) in moves {
    while player.app.night.minute < minute { player.app.pass_minute() }
    player.press(keys)
  }

  player.wait_for_morning()
  player
}

pub fn night_one(moves: [(Int, Str)]) -> Player { played(dealer.deal(1), moves) }

// Opens the replay of a job that was canceled at minute 20 of 60, after these keys in the room.
pub fn replaying(room_keys: Str = "") -> Player {
  var player = played([working(60)], [(20, room_keys + "x")])
  player.press(enter)
  player
}

// Opens, at minute 0 of 54, the working CIPHER in cabinet 4 on night 1.
pub fn replaying_cipher() -> Player {
  var player = night_one([(0, "4x")])
  player.open("22:00 4 CIPHER")
  player
}

pub fn Player.frame(edit self) -> Frame {
  @session.render((edit provider) => with ui.View = edit provider { view.show(edit @app) })
}

pub fn Player.screen(edit self) -> Text { @frame().text() }

pub fn Player.press(edit self, keys: Str) {
  @session.send_keys(keys)
  _ = @screen()
}

pub fn Player.wait(edit self, time: Duration) {
  for _ in 0..time.ms() / 125 {
    @session.advance(125ms)
    _ = @screen()
  }
}

// Skips the drawing until the night's last minute, to save time.
pub fn Player.wait_for_morning(edit self) {
  while @app.night.minute < 479 { @app.pass_minute() }
  @wait(1s)
}

// Each cancel admits a job from the queue, so it takes one more than the queue holds.
pub fn Player.cancel_until_empty(edit self, place: Place) {
  @press("{place + 1}" + "x".repeat(@app.night.queue.size + 1))
}

// The whole queue goes through the first cabinet, and then the other five are emptied.
pub fn Player.cancel_every_job(edit self) {
  for place in 0..6 { @cancel_until_empty(place) }
}

// Opens the first job whose line in the report starts like this.
pub fn Player.open(edit self, start: Str) {
  for _ in 0..96 {
    if @selected_job().starts_with(start) { return @press(enter) }
    @press(down)
  }

  panic("the report has no {start}")
}

// Reading any screen

pub fn Player.header(edit self) -> List<Text> {
  @screen().lines()[0].words().map(word => copy word)
}

pub fn Player.is_paused(edit self) -> Bool { @header().has("PAUSED") }

pub fn Player.last_line(edit self) -> Text { @screen().lines()[23].trim() }

// Reading the room

pub fn Player.cabinet(edit self, place: Place) -> Panel { cabinet_at(@frame(), place) }

pub fn Player.rooms_copy(edit self) -> Panel { copy_in(@frame()) }

// The numbers of the cabinets that have the heavy border.
pub fn Player.chosen_cabinets(edit self) -> List<Int> {
  room = @frame()
  [1, 2, 3, 4, 5, 6].filter(number => cabinet_at(room, number - 1).has_heavy_border())
}

pub fn Player.advice(edit self) -> Text { @screen().lines()[19].trim() }

pub fn Player.log_line(edit self) -> Text { @screen().lines()[20].trim() }

// Reading the report

// The report that's held, whatever is on show in front of it.
pub fn Player.report(self) -> Report? {
  if @app.screen is :morning(morning) { morning.report } else { none }
}

// How many jobs are above the selected one.
pub fn Player.selected_index(self) -> Size {
  :morning(morning) = @app.screen else panic("it isn't morning")
  morning.list.position.selected
}

pub fn Player.score(edit self) -> Int? { (try @screen().lines()[2].words().get(4)).to_int() }

// The report's line that has the mark, without the mark or its bar.
pub fn Player.selected_job(edit self) -> Text {
  marked =
    @screen().lines().filter(line => line.starts_with(" > ")).map(line => words_of(line[3..]))
  [only] = marked else panic("{marked.size} lines have the mark")
  only
}

fn words_of(line: Str) -> Text {
  line.words().filter(word => not word.starts_with("━") and not word.starts_with("─")).join(" ")
}

// The lines of the list that are jobs, without the mark of the selection.
pub fn Player.jobs_in_view(edit self) -> List<Text> {
  @screen().lines()[8..22].filter(line => line.contains(" ran ")).map(line => copy line[3..])
}

// What the report says below its list.
pub fn Player.footer(edit self) -> Text { @screen().lines()[22].trim() }

// Reading a replay

pub fn Player.minute(edit self) -> Int? { @header()[2].to_int() }

pub fn Player.last_minute(edit self) -> Int? { @header()[4].to_int() }

pub fn Player.progress_bar(edit self) -> Text { @header()[5] }

pub fn Player.lamps(edit self) -> Lamps? { replayed_job(@frame()).lamps() }

pub fn Player.status(edit self) -> Text { replayed_job(@frame()).line(6) }

pub fn Player.is_marked(edit self) -> Bool { @screen().contains("REPEATS FOREVER") }

pub fn Player.facts(edit self) -> Text { facts_in(@frame()) }

pub fn Player.chart(edit self) -> Chart { chart_in(@frame()) }

// The minute that the replay's copy names, or none if there's no copy.
pub fn Player.frozen_at(edit self) -> Int? {
  (try replays_copy(@frame()).line(5).strip_prefix("frozen at ")).to_int()
}

pub fn Player.frozen_lamps(edit self) -> Lamps? { replays_copy(@frame()).lamps() }

pub fn Player.copy_status(edit self) -> Text { replays_copy(@frame()).line(6) }

// The rows that have "=", on which the job and the copy have to agree.
pub fn Player.matching_rows(edit self) -> Text {
  rows = replayed_job(@frame()).matching_rows()
  expect replays_copy(@frame()).matching_rows() == rows
  rows
}
