// The morning report's list of jobs, and the selection that moves through it.
import ./night { Entry }
import ./report { Report, closeness }

// The list scrolls, since only this many of its lines fit on the screen.
pub const rows_in_view = 14

pub type Line = gap | heading(Text) | job(Entry)

pub table Direction | step: Int {
  up                | -1
  down              | 1
}

// Which job is selected, counting from the top, and how many lines have scrolled out of sight.
pub data Position { selected: Size = 0, scroll: Size = 0 }

pub type ReportList {
  // The interface's state is copied at every event, and Frozen saves copying each job with it.
  lines: Frozen<List<Line>>,
  // Where each job is in `lines`, from the top.
  job_line_numbers: List<Size>,
  pub readonly position: Position = Position {},
}
  // Moving the selection leaves the list as it was made.
  claim every method {
    @lines == old @lines and @job_line_numbers == old @job_line_numbers
  }

pub fn ReportList.new(summary: Report) -> ReportList {
  claim every entry in summary.canceled { result.lines.value.has(:job(entry)) }

  lines = lines_of(summary)
  var job_line_numbers = List<Size>()
  for number, line in lines {
    if line is :job(_) { job_line_numbers.push(number) }
  }

  ReportList { lines: Frozen.of(lines), job_line_numbers }
}

fn lines_of(summary: Report) -> List<Line> {
  claim every entry in summary.canceled { result.has(:job(entry)) }

  canceled = summary.canceled.sorted_by(entry => match closeness(entry.run) {
    :short_by(minutes) => (0, minutes)
    :endless(_) => (1, 0)
  })

  section("Canceled, closest first", canceled)
    + [Line.gap]
    + section("Still running at dawn", summary.still_running)
    + [Line.gap]
    + section("Finished", summary.finished)
}

fn section(title: Str, jobs: [Entry]) -> List<Line> {
  [Line.heading("{title}: {jobs.size.with_noun("job", "jobs")}")]
    + jobs.map(entry => Line.job(entry))
}

pub fn ReportList.lines_in_view(self) -> [Line] {
  @lines.value[@position.scroll..].first_items(rows_in_view)
}

pub fn ReportList.has_lines_below(self) -> Bool { @first_line_below() < @lines.value.size }

pub fn ReportList.jobs_below(self) -> Size {
  @job_line_numbers.count(number => number >= @first_line_below())
}

fn ReportList.first_line_below(self) -> Int { @position.scroll + rows_in_view }

// Where the selected job is among the lines in view. Returns none if the list has no jobs.
pub fn ReportList.selected_row(self) -> Int? {
  (try @job_line_numbers.get(@position.selected)) - @position.scroll
}

pub fn ReportList.selected_entry(self) -> Entry? {
  number = try @job_line_numbers.get(@position.selected)
  :job(entry) = @lines.value[number] else panic("that line has a job")
  entry
}

pub fn ReportList.move_one_job(edit self, direction: Direction) {
  @position = @next_position(direction)
}

// Moves the selection by a screenful of jobs, or fewer if a line would scroll past unseen.
pub fn ReportList.move_one_page(edit self, direction: Direction) {
  first_scroll = @position.scroll
  for _ in 0..rows_in_view {
    next = @next_position(direction)
    if (next.scroll - first_scroll).abs() > rows_in_view { break }
    @position = next
  }
}

// The position one job on, which scrolls no further than it has to.
fn ReportList.next_position(self, direction: Direction) -> Position {
  selected = @position.selected + direction.step
  if not (0 <= selected < @job_line_numbers.size) { return @position }

  // The headings around the job come into view too, or those at the list's ends never would.
  first = if selected == 0 { 0 } else { @job_line_numbers[selected - 1] + 1 }
  end = @job_line_numbers.get(selected + 1) else @lines.value.size
  Position { selected, scroll: @position.scroll.clamp(end - rows_in_view, first) }
}
