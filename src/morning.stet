// Draws the morning report.
import extra/tui { Frame, Style }
import ./night { Entry, clock_time }
import ./paint { amber, bright, green, ice, muted, plain, red }
import ./report { Report, closeness }

// The list of jobs scrolls in this part of the screen.
const list_top = 8
pub const list_rows = 14

type Line = gap | heading(Text) | job(Entry)

pub fn max_scroll(summary: Report) -> Size { max(lines(summary).size - list_rows, 0) }

pub fn draw(edit frame: Frame, summary: Report, night_number: Int, scroll: Size) {
  frame.put(1, 0, "MORNING REPORT", amber)
  frame.append("  night {night_number}", muted)
  draw_scores(edit frame, summary)
  frame.put(1, 6, "Your rating: ", plain)
  frame.append(summary.rank().title, bright)

  remaining = lines(summary)[scroll..]
  for at, line in remaining.first_items(list_rows) {
    match line {
      :gap => {}
      :heading(text) => frame.put(1, list_top + at, text, bright)
      :job(entry) => draw_job(edit frame, list_top + at, entry)
    }
  }

  if remaining.size > list_rows {
    frame.put(3, list_top + list_rows, "↓ {remaining.size - list_rows} more", muted)
  }

  paint.key_help(edit frame, 23, [("↑ ↓", "scroll"), ("n", "another night"), ("q", "quit")])
}

fn draw_scores(edit frame: Frame, summary: Report) {
  scores: [(Str, Size, Style); 3] = [
    ("Minutes of completed work", summary.score, green),
    ("If you had canceled nothing", summary.idle_score, muted),
    ("If you had seen every fate", summary.seer_score, muted),
  ]
  longest = max(max(summary.score, summary.idle_score), max(summary.seer_score, 1))
  for at, (label, score, style) in scores {
    frame.put(1, 2 + at, label.pad_end(28) + "{score}".pad_start(5), style)
    paint.bar(edit frame, 36, 2 + at, 42, score, longest, style)
  }
}

fn lines(summary: Report) -> List<Line> {
  claim every entry in summary.canceled { result.has(:job(entry)) }

  canceled = summary.canceled.sorted_by(entry => match closeness(entry.run) {
    :short_by(minutes) => (0, minutes)
    :endless(_) => (1, 0)
  })

  section("Canceled, closest first", canceled)
    + [Line.gap]
    + section("Still running at dawn", summary.still_running)
    + [Line.gap]
    + section("Finished", summary.finished)
}

fn section(title: Str, jobs: [Entry]) -> List<Line> {
  [Line.heading("{title}: {jobs.size.with_noun("job", "jobs")}")]
    + jobs.map(entry => Line.job(entry))
}

fn draw_job(edit frame: Frame, row: Int, entry: Entry) {
  Entry { minute, place, run, .. } = entry
  title = run.job.kind.title.pad_end(7)
  age = "{run.age}".pad_start(3)
  frame.put(3, row, "{clock_time(minute)}  {place + 1} {title}  ran {age} min", plain)
  match closeness(run) {
    :short_by(minutes) => {
      (verdict, style) = if minutes == 0 {
        ("earned {run.age}", green)
      } else {
        ("{minutes} min from finishing", red)
      }

      paint.bar(edit frame, 34, row, 20, run.age, run.age + minutes, style)
      frame.put(56, row, verdict, style)
    }
    :endless(period) => frame.put(34, row, "would never finish: a loop of {period} min", ice)
  }
}
