// Reads the room or a replay as a player would. This shares nothing with the code that draws it.
import extra/tui { Frame, Style }
import ./machine { Lamps }

pub data Cell { char: Char, style: Style }

// A panel's cells, with its border.
pub type Panel { cells: List<List<Cell>> }

pub fn cabinet_at(frame: Frame, place: Size) -> Panel {
  panel_at(frame, 20 * (place % 3), place / 3)
}

pub fn copy_in(frame: Frame) -> Panel { panel_at(frame, 60, 0) }

pub fn queue_in(frame: Frame) -> Panel { panel_at(frame, 60, 1) }

pub fn replayed_job(frame: Frame) -> Panel { panel_at(frame, 0, 0, width: 23) }

pub fn replays_copy(frame: Frame) -> Panel { panel_at(frame, 23, 0) }

fn panel_at(frame: Frame, left: Size, level: Size, width: Size = 20) -> Panel {
  lines = frame.runs()[1 + 9 * level..10 + 9 * level].map(runs => {
    cells = runs.flat_map(run => run.text.char_list().map(char => Cell { char, style: run.style }))
    copy cells[left..left + width]
  })

  Panel { cells: lines }
}

pub fn Panel.picture(self) -> Text { @cells.map(cells => text_in(cells)).join("\n") }

// The words in the top of the border.
pub fn Panel.title(self) -> Text {
  words = text_in(@cells[0]).words().map(word => copy word)
  words[1..words.size - 1].join(" ")
}

pub fn Panel.has_heavy_border(self) -> Bool {
  @cells.all(
    line => line[0].char is '┏' | '┃' | '┗' and line[line.size - 1].char is '┓' | '┃' | '┛'
  )
}

// Lines are counted inside the border, so line 0 has row A.
pub fn Panel.line(self, at: Size) -> Text { text_in(@inside(at)).trim() }

pub fn Panel.all_lines(self) -> List<Text> { List.filled_by(7, at => @line(at)) }

fn Panel.inside(self, at: Size) -> [Cell] { @cells[1 + at][1..@cells[0].size - 1] }

pub fn Panel.lamp_cells(self, row: Size) -> List<Cell> {
  @inside(row).filter(cell => cell.char is '●' | '○' | '•' | '·')
}

// Each style that a lit lamp has, once.
pub fn Panel.lit_styles(self) -> List<Style> {
  styles_of(@cells.flat_map(line => line.filter(cell => cell.char == '●')))
}

// Each style that the words on this line have, once.
pub fn Panel.line_styles(self, at: Size) -> List<Style> {
  styles_of(@inside(at).filter(cell => cell.char != ' '))
}

fn styles_of(cells: [Cell]) -> List<Style> {
  var styles = List<Style>()
  for cell in cells { styles.push_unique(cell.style) }
  styles
}

// Returns none unless all 30 lamps are there.
pub fn Panel.lamps(self) -> Lamps? {
  var lamps: Lamps = [0; 5]
  for row, letter in ["A", "B", "C", "D", "E"] {
    cells = @lamp_cells(row)
    if cells.size != 6 or not @line(row).starts_with(letter) { return none }
    for cell in cells { lamps[row] = 2 * lamps[row] + Int(cell.char is '●' | '•') }
  }

  lamps
}

// The letters of the rows whose lamps are all small.
pub fn Panel.dimmed_rows(self) -> Text {
  @rows_where(row => @lamp_cells(row).all(cell => cell.char is '•' | '·'))
}

pub fn Panel.matching_rows(self) -> Text { @rows_where(row => @line(row).contains("=")) }

pub fn Panel.bold_rows(self) -> Text { @rows_where(row => @inside(row)[1].style.bold) }

fn Panel.rows_where(self, is_wanted: fn(Size) -> Bool) -> Text {
  var letters = ""
  for row in 0..5 {
    if is_wanted(row) { letters.push_char(@inside(row)[1].char) }
  }

  letters
}

// What a replay says beside its job, as one paragraph.
pub fn facts_in(frame: Frame) -> Text {
  lines = frame.text().lines()[1..10].map(line => text_of(line.pad_end(80).char_list()[43..]))
  lines.join(" ").words().list().join(" ")
}

// A replay's chart. Each line has a 1 for a lit lamp, a 0 for a dark one and a space for a blank.
pub data Chart { title: Text, lines: List<Text>, numbers: List<(Int, Int)> }

// `numbers` has the column of each tick on the axis, and the number that starts below it.
pub fn chart_in(frame: Frame) -> Chart {
  screen = frame.text().lines().map(line => line.pad_end(80).char_list())
  lines = screen[13..19].map(line => text_of(line[2..]).replace("■", "1").replace("·", "0"))
  var numbers = List<(Int, Int)>()
  for column, char in screen[19][4..] {
    if char != '┬' { continue }
    number = text_of(screen[20][4 + column..]).cut(' ').0.to_int() else panic("a tick is bare")
    numbers.push((column, number))
  }

  // Nothing may be drawn outside the 73 columns.
  if not lines.all(line => line[..2].is_blank() and line[75..].is_blank()) {
    panic("it's too wide")
  }

  Chart { title: text_of(screen[12]).trim(), lines: lines.map(line => copy line[2..75]), numbers }
}

fn text_of(chars: [Char]) -> Text {
  var text = ""
  for char in chars { text.push_char(char) }
  text
}

fn text_in(cells: [Cell]) -> Text { text_of(cells.map(cell => cell.char)) }
