// Plays the game beside the plain versions of a night and a replay, and compares what it shows.
import ./dealer
import ./eyes { cabinet_at, chart_in, copy_in, facts_in, queue_in, replayed_job, replays_copy }
import ./night { Place }
import ./plain_night { PlainNight }
import ./plain_replay { PlainReplay, ReplayKey }
import ./player { Player, down, end, enter, home, left, page_down, page_up, playing, right, up }
import ./samples { looping, working }

type Move = choose(Place) | freeze | dim(Letter) | cancel | wait(Pause)
type Letter = Int where 0 <= it < 5
type Pause = Int where 1 <= it <= 80
type Moves = List<Move> where it.size <= 40
type ReplayKeys = List<ReplayKey> where it.size <= 6

// Makes a move in the game and in its plain version, and compares all that the room then shows.
fn Player.follow(edit self, edit plain: PlainNight, move: Move) {
  match move {
    :choose(place) => {
      @press("{place + 1}")
      plain.chosen = place
    }
    :freeze => {
      @press("f")
      plain.freeze()
    }
    :dim(row) => {
      @press(["a", "b", "c", "d", "e"][row])
      plain.dim(row)
    }
    :cancel => {
      @press("x")
      plain.cancel()
    }
    :wait(minutes) => for _ in 0..min(minutes, 479 - plain.minute) {
      @app.pass_minute()
      plain.pass_minute()
    }
  }

  room = @frame()
  expect room.text().lines()[0].trim().ends_with("Score {plain.score}")
  expect queue_in(room).line(6) == "{plain.queue.size} waiting"
  expect copy_in(room).lamps() == plain.frozen?.lamps
  if plain.frozen is some(frozen) {
    expect room.text().lines()[1].contains("COPY OF {frozen.place + 1}")
    expect copy_in(room).line(5) == "{plain.minute - frozen.frozen_at} min ago"
    has_repeated = plain.cabinets[frozen.place]?.has_repeated() == true
    expect copy_in(room).line(6) == if has_repeated { "job has repeated" } else { "no repeat yet" }
  }

  for place, occupant in plain.cabinets {
    panel = cabinet_at(room, place)
    expect panel.lamps() == occupant?.lamps
    cabinet = occupant else continue
    expect panel.dimmed_rows() == cabinet.dimmed_rows()
      and panel.line(6).starts_with(cabinet.status())
  }
}

table bytes_of(key: ReplayKey) -> Str {
  :left      => left
  :right     => right
  :page_up   => page_up
  :page_down => page_down
  :home      => home
  :end       => end
  :up        => up
  :down      => down
  :freeze    => "f"
}

fn Player.compare_replay_screens(edit self, plain: PlainReplay) {
  frame = @frame()
  panel = replayed_job(frame)
  expect frame.text().starts_with(" REPLAY  minute {plain.minute} of {plain.timeline.size - 1} ")
  expect panel.lamps() == plain.timeline[plain.minute] and panel.dimmed_rows() == ""
  expect panel.line(6) == plain.status()
  expect facts_in(frame) == plain.facts()
  expect chart_in(frame) == plain.chart()

  frozen = replays_copy(frame)
  matched_at = plain.matched_at()
  expect frozen.lamps() == plain.frozen_lamps()
  expect panel.matching_rows() == plain.matching_rows()
  expect frame.text().contains("REPEATS FOREVER") == (matched_at is not none)
  if plain.stops.first() is some(frozen_at) {
    expect frozen.matching_rows() == plain.matching_rows() and frozen.dimmed_rows() == ""
    expect frozen.line(5) == "frozen at {frozen_at}"
    expect frozen.line(6) == (matched_at.map(minute => "matched at {minute}") else "no repeat yet")
  }
}

// Presses these keys in the selected job's replay and in its plain version, and then leaves it.
fn Player.compare_replays(edit self, take plain: PlainReplay, keys: [ReplayKey]) {
  before = copy @app
  @press(enter)
  @compare_replay_screens(plain)
  for key in keys {
    @press(bytes_of(key))
    plain.press(key)
    @compare_replay_screens(plain)
  }

  @press("q")
  expect @app == before
}

// Lets the night end, and compares every job in the report with the plain version's, along with its
// replay.
fn Player.compare_reports(edit self, edit plain: PlainNight, replay_keys: [ReplayKey] = []) {
  while plain.minute < 480 { plain.pass_minute() }
  @wait_for_morning()
  expect @score() == plain.score

  for at, (minute, cabinet) in plain.listed() {
    if at > 0 { @press(down) }
    expect @selected_job() == cabinet.report_line(minute)
    @compare_replays(PlainReplay.new(cabinet, minute), replay_keys)
  }

  // No other job follows the last.
  last_page = @screen()
  @press(down)
  expect @screen() == last_page and not last_page.contains("more")
}

test "a dealt night agrees with a plain version, whatever is pressed" (
  number: u16,
  moves: Moves,
  replay_keys: ReplayKeys,
) {
  set_time_limit(120s)

  // A short queue lets some nights run out of jobs.
  jobs = copy dealer.deal(number + 1).first_items(if number % 2 == 0 { 96 } else { 8 })
  var player = playing(jobs), plain = PlainNight.new(jobs)
  for move in moves { player.follow(edit plain, move) }
  player.compare_reports(edit plain, replay_keys)
}

type Length = Int where 1 <= it <= 20

// Long waits would skip the few minutes in which one job makes way for the next.
test "the room is right in every minute of a copy's life" (length: Length, delay: Length) {
  jobs = List.filled(6, working(length)) + [looping(9), working(5)]
  var player = playing(jobs), plain = PlainNight.new(jobs)
  moves: List<Move> = [:wait(delay), :freeze]
  for move in moves { player.follow(edit plain, move) }
  for _ in 0..25 { player.follow(edit plain, :wait(1)) }
}

test "a night that's played to the end with the copy agrees with a plain version" {
  jobs = dealer.deal(1)
  var player = playing(jobs), plain = PlainNight.new(jobs), caught = 0
  for place in 0..6 {
    moves: List<Move> = [:choose(place), :dim(place % 5), :freeze, :wait(40), :wait(39)]
    for move in moves { player.follow(edit plain, move) }
    if player.screen().contains("REPEATS FOREVER") { caught += 1 }
    player.follow(edit plain, :cancel)
  }

  player.compare_reports(edit plain, [:page_down, :up, :end, :left, :down, :page_up, :home, :right])
  expect caught > 0 and plain.score > 0 and plain.canceled.size >= 4
}

test "all 96 jobs can be selected in turn, with the selection in view" {
  var player = playing(dealer.deal(1)), plain = PlainNight.new(dealer.deal(1))
  for place in 0..6 {
    player.follow(edit plain, :choose(place))
    while plain.cabinets[place] is not none { player.follow(edit plain, :cancel) }
  }

  expect plain.canceled.size == 96
  player.compare_reports(edit plain)
}

// On dealt nights, few generated freezes fall close to the start of a loop or to a match.
test "a copy is explained truly, whenever it's frozen and given up" {
  (delay, held_for) = (each(0, 1, 2), each(0, 3, 4, 5, 8))
  last_moves: List<Move> = each([:cancel], [:freeze, :cancel], [:choose(1), :freeze], [])
  jobs = List.filled(2, looping(3))
  var player = playing(jobs), plain = PlainNight.new(jobs)
  moves: List<Move> =
    List.filled(delay, Move.wait(1)) + [Move.freeze] + List.filled(held_for, Move.wait(1))
  for move in moves + last_moves { player.follow(edit plain, move) }
  player.compare_reports(edit plain, [:end])
}

test "play shows the same lamps as the plain version, in every minute" {
  jobs = copy dealer.deal(1)[each(3, 4)..][..1]
  var player = playing(jobs), plain = PlainNight.new(jobs)
  moves: List<Move> = [:wait(20), :cancel]
  for move in moves { player.follow(edit plain, move) }
  player.wait_for_morning()
  var replay = PlainReplay.new(plain.canceled[0].1, 20)
  player.press(enter + home + "+ ")
  replay.press(:home)
  if each(false, true) {
    player.press("f")
    replay.press(:freeze)
  }

  for _ in 0..replay.timeline.size + 2 {
    player.compare_replay_screens(replay)
    player.wait(125ms)
    replay.press(:right)
  }
}

type ManyReplayKeys = List<ReplayKey> where it.size <= 40

// A few keys seldom freeze a copy, meet its repeat and then try again.
test "a replay's copy agrees with a plain version over many tries" (
  number: u16,
  minutes: Pause,
  keys: ManyReplayKeys,
) {
  set_time_limit(120s)
  jobs = copy dealer.deal(number + 1)[..2]
  var player = playing(jobs), plain = PlainNight.new(jobs)
  moves: List<Move> = [:freeze, :wait(minutes), :cancel]
  for move in moves { player.follow(edit plain, move) }
  player.compare_reports(edit plain, [ReplayKey.left, :freeze] + keys)
}
