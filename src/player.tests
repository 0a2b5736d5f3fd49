// Plays the game for a test. A Session runs the view with no terminal.
import extra/term_ui as ui
import extra/tui { Frame }
import ./app { App }
import ./job { Job }
import ./night { Night }
import ./view

pub const up = "\x1b[A"
pub const down = "\x1b[B"
pub const right = "\x1b[C"
pub const left = "\x1b[D"
pub const page_up = "\x1b[5~"
pub const page_down = "\x1b[6~"
pub const home = "\x1b[H"
pub const end = "\x1b[F"
pub const enter = "\r"
pub const escape = "\x1b"

pub data Player { app: App, session: ui.Session }

pub fn playing(take jobs: List<Job>) -> Player {
  var player = Player {
    app: App { number: 1, night: Night.new(jobs), dealt: jobs, screen: :room },
    session: ui.Session.new((80, 24)),
  }

  _ = player.screen()
  player
}

pub fn Player.frame(edit self) -> Frame {
  @session.render((edit provider) => with ui.View = edit provider { view.show(edit @app) })
}

pub fn Player.screen(edit self) -> Text { @frame().text() }

pub fn Player.press(edit self, keys: Str) {
  @session.send_keys(keys)
  _ = @screen()
}

pub fn Player.wait(edit self, time: Duration) {
  for _ in 0..time.ms() / 125 {
    @session.advance(125ms)
    _ = @screen()
  }
}

// Skips the drawing until the night's last minute, to save time.
pub fn Player.wait_for_morning(edit self) {
  while @app.night.minute < 479 { @app.pass_minute() }
  @wait(1s)
}

// The report's line that has the mark, without the mark or its bar.
pub fn Player.selected_job(edit self) -> Text {
  marked =
    @screen().lines().filter(line => line.starts_with(" > ")).map(line => words_of(line[3..]))
  [only] = marked else panic("{marked.size} lines have the mark")
  only
}

fn words_of(line: Str) -> Text {
  line.words().filter(word => not word.starts_with("━") and not word.starts_with("─")).join(" ")
}
