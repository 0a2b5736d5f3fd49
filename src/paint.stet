// The colors and shapes that the screens share.
import extra/tui { Frame, Style }

// Every screen is drawn at this size, in the middle of the terminal.
pub const columns = 80
pub const rows = 24

// The room is dark whatever the terminal's own colors are, or the lamps wouldn't show up.
fn ink(color: u8, bold: Bool = false) -> Style {
  Style { color: :numbered(color), background: :numbered(232), bold }
}

pub const bright = ink(255, bold: true)
pub const plain = ink(250)
pub const muted = ink(244)
pub const faint = ink(239)
pub const amber = ink(214, bold: true)
pub const ice = ink(117, bold: true)
pub const green = ink(77, bold: true)
pub const red = ink(203, bold: true)

pub fn blank(size: (Int, Int)) -> Frame {
  var frame = Frame.new(size)
  for row in 0..frame.rows { frame.put(0, row, " ".repeat(frame.columns), plain) }
  frame
}

pub type Border = light | heavy

// Draws a border around the edge of the frame, with a title in it.
pub fn border(edit frame: Frame, weight: Border, style: Style, title: Str, title_style: Style) {
  (across, side, corners) = match weight {
    :light => ("─", "│", ["╭", "╮", "╰", "╯"])
    :heavy => ("━", "┃", ["┏", "┓", "┗", "┛"])
  }

  edge = across.repeat(frame.columns - 2)
  frame.put(0, 0, "{corners[0]}{edge}{corners[1]}", style)
  frame.put(0, frame.rows - 1, "{corners[2]}{edge}{corners[3]}", style)
  for row in 1..frame.rows - 1 {
    frame.put(0, row, side, style)
    frame.put(frame.columns - 1, row, side, style)
  }

  frame.put(1, 0, " {title} ", title_style)
}

// Draws a bar that's `done / total` full. It's only ever completely full when all is done.
pub fn bar(
  edit frame: Frame,
  column: Int,
  row: Int,
  width: Size,
  done: Size,
  total: Size,
  style: Style,
) {
  require done <= total, total > 0

  frame.put(column, row, "─".repeat(width), faint)
  frame.put(column, row, "━".repeat(width * done / total), style)
}

// Lists keys, each with what it does.
pub fn key_help(edit frame: Frame, row: Int, keys: [(Str, Str)]) {
  // This draws nothing, but it sets the place where the first `append` starts.
  frame.put(1, row, "", plain)
  append_keys(edit frame, keys)
}

// Lists them after the text that was drawn last.
pub fn append_keys(edit frame: Frame, keys: [(Str, Str)]) {
  for (key, action) in keys {
    frame.append(key, bright)
    frame.append(" {action}   ", muted)
  }
}
