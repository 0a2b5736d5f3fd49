// Draws the morning report, and moves the selection through its list.
import extra/tui { Frame, Style }
import ./app { Exit, ListPosition, Morning }
import ./night { Entry, clock_time }
import ./paint { amber, bright, green, ice, muted, plain, red }
import ./report { Report, closeness }

// The list of jobs scrolls in this part of the screen.
const list_top = 8
const list_rows = 14

type Line = gap | heading(Text) | job(Entry)

pub table Direction | step: Int {
  up                | -1
  down              | 1
}

pub fn selected_entry(summary: Report, position: ListPosition) -> Entry? {
  entries = lines(summary).filter_map(line => if line is :job(entry) { entry } else { none })
  entries.get(position.selected)
}

pub fn one_job_on(summary: Report, position: ListPosition, direction: Direction) -> ListPosition {
  next_position(lines(summary), position, direction)
}

// Moves the selection by a screenful of jobs, or fewer if a line would scroll past unseen.
pub fn one_page_on(summary: Report, position: ListPosition, direction: Direction) -> ListPosition {
  list = lines(summary)
  var reached = position
  for _ in 0..list_rows {
    next = next_position(list, reached, direction)
    if (next.scroll - position.scroll).abs() > list_rows { break }
    reached = next
  }

  reached
}

// Moves the selection by one job, and scrolls no further than it has to.
fn next_position(list: [Line], position: ListPosition, direction: Direction) -> ListPosition {
  jobs = job_line_numbers(list)
  selected = position.selected + direction.step
  if not (0 <= selected < jobs.size) { return position }

  // The headings around the job come into view too, or those at the list's ends never would.
  first = if selected == 0 { 0 } else { jobs[selected - 1] + 1 }
  end = jobs.get(selected + 1) else list.size
  ListPosition { selected, scroll: position.scroll.clamp(end - list_rows, first) }
}

fn job_line_numbers(list: [Line]) -> List<Size> {
  var numbers = List<Size>()
  for number, line in list {
    if line is :job(_) { numbers.push(number) }
  }

  numbers
}

pub fn draw(edit frame: Frame, morning: Morning, night_number: Int) {
  (summary, position) = (morning.report, morning.position)
  frame.put(1, 0, "MORNING REPORT", amber)
  frame.append("  night {night_number}", muted)
  draw_scores(edit frame, summary)
  frame.put(1, 6, "Your rating: ", plain)
  frame.append(summary.rank().title, bright)

  list = lines(summary)
  remaining = list[position.scroll..]
  for at, line in remaining.first_items(list_rows) {
    match line {
      :gap => {}
      :heading(text) => frame.put(1, list_top + at, text, bright)
      :job(entry) => draw_job(edit frame, list_top + at, entry)
    }
  }

  if job_line_numbers(list).get(position.selected) is some(number) {
    frame.put(1, list_top + number - position.scroll, ">", amber)
  }

  if remaining.size > list_rows {
    jobs_below = remaining[list_rows..].count(line => line is :job(_))
    more = if jobs_below == 0 { "↓ more" } else { "↓ {jobs_below} more" }
    frame.put(3, list_top + list_rows, more, muted)
  }

  if morning.screen is :confirming_exit(exit) {
    draw_question(edit frame, exit)
  } else {
    draw_keys(edit frame)
  }
}

// This takes only the row of keys, so that all of the report stays in view.
fn draw_question(edit frame: Frame, exit: Exit) {
  frame.put(1, 23, "Leave this report? It can't be opened again.   ", amber)
  paint.append_keys(edit frame, [("y", exit.label), ("n", "stay")])
}

fn draw_keys(edit frame: Frame) {
  paint.key_help(edit frame, 23, [
    ("↑ ↓", "choose"),
    ("Enter", "replay"),
    ("n", "another night"),
    ("q", "quit"),
  ])
}

fn draw_scores(edit frame: Frame, summary: Report) {
  scores: [(Str, Size, Style); 3] = [
    ("Minutes of completed work", summary.score, green),
    ("If you had canceled nothing", summary.idle_score, muted),
    ("If you had seen every fate", summary.seer_score, muted),
  ]
  longest = max(max(summary.score, summary.idle_score), max(summary.seer_score, 1))
  for at, (label, score, style) in scores {
    frame.put(1, 2 + at, label.pad_end(28) + "{score}".pad_start(5), style)
    paint.bar(edit frame, 36, 2 + at, 42, score, longest, style)
  }
}

fn lines(summary: Report) -> List<Line> {
  claim every entry in summary.canceled { result.has(:job(entry)) }

  canceled = summary.canceled.sorted_by(entry => match closeness(entry.run) {
    :short_by(minutes) => (0, minutes)
    :endless(_) => (1, 0)
  })

  section("Canceled, closest first", canceled)
    + [Line.gap]
    + section("Still running at dawn", summary.still_running)
    + [Line.gap]
    + section("Finished", summary.finished)
}

fn section(title: Str, jobs: [Entry]) -> List<Line> {
  [Line.heading("{title}: {jobs.size.with_noun("job", "jobs")}")]
    + jobs.map(entry => Line.job(entry))
}

fn draw_job(edit frame: Frame, row: Int, entry: Entry) {
  Entry { minute, place, run, .. } = entry
  title = run.job.kind.title.pad_end(7)
  age = "{run.age}".pad_start(3)
  frame.put(3, row, "{clock_time(minute)}  {place + 1} {title}  ran {age} min", plain)
  match closeness(run) {
    :short_by(minutes) => {
      (verdict, style) = if minutes == 0 {
        ("earned {run.age}", green)
      } else {
        ("{minutes} min from finishing", red)
      }

      paint.bar(edit frame, 34, row, 20, run.age, run.age + minutes, style)
      frame.put(56, row, verdict, style)
    }
    :endless(period) => frame.put(34, row, "would never finish: a loop of {period} min", ice)
  }
}
