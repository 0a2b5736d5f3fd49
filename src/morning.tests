// Reads the morning report from the screen, and leaves it.
import extra/tui { Event }
import ./player {
  down, end, enter, escape, home, left, night_one, page_down, page_up, playing, right, up,
}
import ./samples { looping, working }

const question = "Leave this report? It can't be opened again."

test "leaving, case 1: q once too often only asks" {
  var player = night_one([(0, "6x")])
  report = player.screen()
  expect player.score() == 820
  player.press(enter + "qqq")
  expect not player.session.has_quit()
  expect player.last_line() == "{question}   y quit   n stay"
  expect player.screen().lines()[..23] == report.lines()[..23]
  player.press(escape)
  expect player.screen() == report
  player.press("qy")
  expect player.session.has_quit()
}

test "leaving, case 2: n asks before another night" {
  (speed_key, speed) = each(("", "steady"), ("+", "fast"))
  var player = night_one([(0, "6x" + speed_key)])
  player.press(down)
  report = player.screen()
  player.press("n")
  asking = player.screen()
  expect player.last_line() == "{question}   y another night   n stay"
  expect asking.contains("night 1") and asking.lines()[..23] == report.lines()[..23]
  player.press(down + enter + "q")
  expect player.screen() == asking
  player.press("n")
  expect player.screen() == report and player.app.report_position.selected == 1
  player.press("y")
  expect player.screen() == report
  player.press("ny")
  header = player.header()
  expect header.has("22:00") and header.has(speed) and not player.session.has_quit()
}

test "other keys do nothing at the question" {
  var player = night_one([(0, "6x")])
  player.press(down + each("q", "n"))
  asking = player.screen()
  before = copy player.app
  typed = List.filled_by(95, at => "{Char(u8(32 + at))}").filter(key => key != "y" and key != "n")
  for key in typed + [up, down, left, right, page_up, page_down, home, end, enter, "\t", "\x1by"] {
    player.press(key)
    expect player.app == before and not player.session.has_quit()
  }

  player.wait(2s)
  expect player.screen() == asking
}

test "while the terminal is too small, y and n do nothing, and q quits at once" {
  var player = night_one([(0, "6x")])
  player.press(each("", enter, "q", "n"))
  before = copy player.app
  player.session.resize((79, 24))
  player.press("")
  player.press("yny")
  expect player.app == before and not player.session.has_quit()
  player.press("q")
  expect player.session.has_quit()
}

test "the next night's report doesn't open at the question" {
  var player = night_one([])
  player.press("ny")
  player.wait_for_morning()
  expect player.last_line() == "↑ ↓ choose   Enter replay   n another night   q quit"
}

type Choices = List<u8> where it.size <= 60

// Each key is one that the screen listens for, so a key that's added later is tried too.
test "only y at the question loses the report" (choices: Choices) {
  var player = playing([looping(9), working(20)])
  player.wait_for_morning()
  report = copy player.app.screen
  for choice in choices {
    is_asking = player.screen().contains(question)
    events = player.session.active_events()
    event = events[choice % events.size]
    player.session.send_event(event)
    player.wait(125ms)
    is_lost = player.session.has_quit() or player.app.screen != report
    expect is_lost == (is_asking and event == Event.key(:char('y'), :plain))
    if is_lost { return }
  }
}
