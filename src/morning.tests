// Reads the morning report from the screen, and leaves it.
import extra/tui { Event }
import ./dealer
import ./player { Player, down, enter, escape, playing }
import ./samples { looping, working }

const question = "Leave this report? It can't be opened again."

// The report of night 1, if these keys are pressed at 22:00 and nothing else is done.
fn report_after(keys: Str) -> Player {
  var player = playing(dealer.deal(1))
  player.press(keys)
  player.wait_for_morning()
  player
}

fn Player.last_line(edit self) -> Text { @screen().lines()[23].trim() }

test "leaving, case 1: q once too often only asks" {
  var player = report_after("6x")
  report = player.screen()
  expect report.lines()[2].words().get(4) == "820"
  player.press(enter + "qqq")
  expect not player.session.has_quit()
  expect player.last_line() == "{question}   y quit   n stay"
  expect player.screen().lines()[..23] == report.lines()[..23]
  player.press(escape)
  expect player.screen() == report
  player.press("qy")
  expect player.session.has_quit()
}

test "leaving, case 2: n asks before another night" {
  (speed_key, speed) = each(("", "steady"), ("+", "fast"))
  var player = report_after("6x" + speed_key)
  player.press(down)
  report = player.screen()
  player.press("n")
  asking = player.screen()
  expect player.last_line() == "{question}   y another night   n stay"
  expect asking.contains("night 1") and asking.lines()[..23] == report.lines()[..23]
  player.press(down + enter + "q")
  expect player.screen() == asking
  player.press("n")
  expect player.screen() == report and player.app.report_position.selected == 1
  player.press("y")
  expect player.screen() == report
  player.press("ny")
  header = player.screen().lines()[0].words().map(word => copy word)
  expect header.has("22:00") and header.has(speed) and not player.session.has_quit()
}

type Choices = List<u8> where it.size <= 60

// Each key is one that the screen listens for, so a key that's added later is tried too.
test "only y at the question loses the report" (choices: Choices) {
  var player = playing([looping(9), working(20)])
  player.wait_for_morning()
  report = copy player.app.screen
  for choice in choices {
    is_asking = player.screen().contains(question)
    events = player.session.active_events()
    event = events[choice % events.size]
    player.session.send_event(event)
    player.wait(125ms)
    is_lost = player.session.has_quit() or player.app.screen != report
    expect is_lost == (is_asking and event == Event.key(:char('y'), :plain))
    if is_lost { return }
  }
}
