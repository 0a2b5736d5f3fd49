// Moves through the morning report's list, and reads it from the screen.
import ./dealer
import ./player { Player, down, enter, page_down, page_up, playing, up }
import ./samples { looping, working }

// A report whose job n, counting from 1, is n minutes from finishing. Its other sections are empty.
fn all_canceled(count: Size) -> Player {
  var player = playing(List.filled_by(count, i => working(i + 1)))
  player.cancel_every_job()
  player.wait_for_morning()
  player
}

// Selecting and scrolling

test "the selection moves by a job or by a screen, and stops at the ends" {
  (keys, job) = each(
    ("", 1),
    (up, 1),
    (page_up, 1),
    (down.repeat(3) + up, 3),
    (page_down, 15),
    (page_down.repeat(2) + page_up, 15),
    (down + page_up, 1),
    (page_down.repeat(9), 40),
    (page_down.repeat(9) + down + up, 39),
  )
  var player = all_canceled(40)
  player.press(keys)
  expect player.selected_job().ends_with(" {job} min from finishing")
}

test "the list only scrolls when the selection would leave the screen" {
  var player = all_canceled(40)
  player.press(down.repeat(12))
  expect player.screen().lines()[8].contains("Canceled, closest first")
  player.press(down + up.repeat(12))
  expect player.screen().lines()[8].contains(" 1 min from finishing")
  player.press(up)
  expect player.screen().lines()[8].contains("Canceled, closest first")
}

test "every canceled job can be scrolled to, even if the whole queue was canceled" {
  var player = all_canceled(60)
  first_page = player.screen()
  var seen = copy first_page
  for _ in 0..5 {
    player.press(page_down)
    seen.add(player.screen())
  }

  for minutes in 1..=60 { expect seen.contains(" {minutes} min from finishing") }
  expect first_page.contains("↓ 47 more") and player.screen().contains("Finished: 0 jobs")
  player.press(page_up.repeat(5) + down + up + up)
  expect player.screen() == first_page
}

test "paging shows every job, wherever the list's headings fall" {
  count = each(20..36)
  var player = all_canceled(count)
  for key in [page_down, page_up] {
    var seen = player.screen()
    for _ in 0..4 {
      player.press(key)
      seen.add(player.screen())
    }

    for minutes in 1..=count { expect seen.contains(" {minutes} min from finishing") }
  }
}

test "a report with no jobs has nothing to select" {
  var player = playing([])
  player.wait_for_morning()
  before = player.screen()
  player.press(down + page_down + up + page_up + enter)
  expect player.screen() == before and not before.contains(">")
}

// The count of the jobs below

test "headings and blank lines aren't counted among the jobs below" {
  var player = playing(dealer.deal(1))
  player.cancel_until_empty(5)
  player.wait_for_morning()
  first_page = player.jobs_in_view()
  expect first_page.size == 13 and player.footer() == "↓ 83 more"
  player.press(page_down)
  second_page = player.jobs_in_view()
  expect second_page.size == 14 and second_page[..12] == first_page[1..]
  expect player.footer() == "↓ 81 more"
}

test "there's no number below the list if only headings are left" {
  var player = playing(dealer.deal(1))
  player.cancel_every_job()
  player.wait_for_morning()
  expect player.footer() == "↓ 83 more"
  player.press(page_down.repeat(8))
  expect player.selected_index() == 95
  expect player.screen().contains("Finished: 0 jobs") and player.footer() == ""
  player.press(up.repeat(9))
  expect player.screen().contains("Finished: 0 jobs") and player.footer() == ""
  player.press(up)
  expect not player.screen().contains("Finished: 0 jobs") and player.footer() == "↓ more"
}

type Few = Int where 0 <= it <= 20
type Cabinets = Int where 0 <= it <= 6
type ListKeys = List<u8> where it.size <= 12

test "the number below the list is that of the jobs below, wherever the headings fall" (
  canceled: Few,
  finished: Few,
  running: Cabinets,
  keys: ListKeys,
) {
  set_time_limit(120s)

  // Going round the cabinets cancels jobs in the order that they were dealt.
  var player =
    playing(List.filled(canceled + finished, working(5)) + List.filled(running, looping(9)))
  for at in 0..canceled { player.press("{at % 6 + 1}x") }
  player.wait_for_morning()
  total = canceled + running + finished

  // After the generated keys, it goes through the whole list both ways.
  generated = keys.map(key => [up, down, page_up, page_down][key % 4])
  for key in [""] + generated + List.filled(total, down) + List.filled(total, up) {
    player.press(key)
    list = player.screen().lines()[8..22].map(line => copy line)
    marked_at = list.find_where(line => line.starts_with(" > ")) else 0
    in_view_from_mark = list[marked_at..].count(line => line.contains(" ran "))
    below = total - player.selected_index() - in_view_from_mark
    is_heading_left = finished == 0 and not list.any(line => line.contains("Finished: 0 jobs"))
    expect player.footer()
      == if below > 0 { "↓ {below} more" } else if is_heading_left { "↓ more" } else { "" }
  }
}
