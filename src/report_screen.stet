// Draws the morning report.
import extra/tui { Frame, Style }
import ./app { Exit, Morning }
import ./night { Entry, clock_time }
import ./paint { amber, bright, green, ice, muted, plain, red }
import ./report { Report, closeness }
import ./report_list { ReportList, rows_in_view }

const list_top = 8

pub fn draw(edit frame: Frame, morning: Morning, night_number: Int) {
  summary = morning.report
  frame.put(1, 0, "MORNING REPORT", amber)
  frame.append("  night {night_number}", muted)
  draw_scores(edit frame, summary)
  frame.put(1, 6, "Your rating: ", plain)
  frame.append(summary.rank().title, bright)
  draw_list(edit frame, morning.list)
  if morning.screen is :confirming_exit(exit) {
    draw_question(edit frame, exit)
  } else {
    draw_keys(edit frame)
  }
}

// This takes only the row of keys, so that all of the report stays in view.
fn draw_question(edit frame: Frame, exit: Exit) {
  frame.put(1, 23, "Leave this report? It can't be opened again.   ", amber)
  paint.append_keys(edit frame, [("y", exit.label), ("n", "stay")])
}

fn draw_keys(edit frame: Frame) {
  paint.key_help(edit frame, 23, [
    ("↑ ↓", "choose"),
    ("Enter", "replay"),
    ("n", "another night"),
    ("q", "quit"),
  ])
}

fn draw_scores(edit frame: Frame, summary: Report) {
  scores: [(Str, Size, Style); 3] = [
    ("Minutes of completed work", summary.score, green),
    ("If you had canceled nothing", summary.idle_score, muted),
    ("If you had seen every fate", summary.seer_score, muted),
  ]
  longest = max(max(summary.score, summary.idle_score), max(summary.seer_score, 1))
  for at, (label, score, style) in scores {
    frame.put(1, 2 + at, label.pad_end(28) + "{score}".pad_start(5), style)
    paint.bar(edit frame, 36, 2 + at, 42, score, longest, style)
  }
}

fn draw_list(edit frame: Frame, list: ReportList) {
  for at, line in list.lines_in_view() {
    match line {
      :gap => {}
      :heading(text) => frame.put(1, list_top + at, text, bright)
      :job(entry) => draw_job(edit frame, list_top + at, entry)
    }
  }

  if list.selected_row() is some(row) { frame.put(1, list_top + row, ">", amber) }
  if list.has_lines_below() {
    jobs_below = list.jobs_below()
    more = if jobs_below == 0 { "↓ more" } else { "↓ {jobs_below} more" }
    frame.put(3, list_top + rows_in_view, more, muted)
  }
}

fn draw_job(edit frame: Frame, row: Int, entry: Entry) {
  Entry { minute, place, run, .. } = entry
  title = run.job.kind.title.pad_end(7)
  age = "{run.age}".pad_start(3)
  frame.put(3, row, "{clock_time(minute)}  {place + 1} {title}  ran {age} min", plain)
  match closeness(run) {
    :short_by(minutes) => {
      (verdict, style) = if minutes == 0 {
        ("earned {run.age}", green)
      } else {
        ("{minutes} min from finishing", red)
      }

      paint.bar(edit frame, 34, row, 20, run.age, run.age + minutes, style)
      frame.put(56, row, verdict, style)
    }
    :endless(period) => frame.put(34, row, "would never finish: a loop of {period} min", ice)
  }
}
