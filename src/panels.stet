// Draws the parts that the room and a replay both have: the panels of lamps, and the advice below
// them. Each function is given only what it shows, and never a job, which would know its fate.
import extra/tui { Frame, Style }
import ./kinds { Kind }
import ./machine { Goal, Lamps, Row, is_lit, lamps_per_row }
import ./paint { bright, faint, ice, muted, plain, red }

// Every panel has this size, except that a replay makes its job's wider.
pub const width = 20
pub const height = 9

pub const row_letters = ["A", "B", "C", "D", "E"]

pub fn blank() -> Frame { paint.blank((width, height)) }

// Draws a job's lamps and its goal inside a border, and leaves the last line to the caller.
pub fn draw_job(
  edit panel: Frame,
  goal: Goal,
  lamps: Lamps,
  frozen: Lamps?,
  is_dimmed: [Bool],
  lit_style: Style,
) {
  draw_row_letters(edit panel, goal)
  draw_lamps(edit panel, lamps, is_dimmed, lit_style)
  if frozen is some(held) { mark_matching_rows(edit panel, held, lamps) }
  panel.put(2, 6, goal_text(goal), plain)
}

// `when_frozen` and `repeat_notice` are the two lines below the lamps. There's no notice until the
// job has repeated.
pub fn copy_panel(
  title: Str,
  frozen: Lamps,
  live: Lamps,
  is_dimmed: [Bool],
  when_frozen: Str,
  repeat_notice: Text?,
) -> Frame {
  var panel = blank()
  paint.border(edit panel, :light, ice, title, ice)
  draw_row_letters(edit panel, none)
  draw_lamps(edit panel, frozen, is_dimmed, ice)
  mark_matching_rows(edit panel, frozen, live)
  panel.put(2, 6, when_frozen, plain)
  if repeat_notice is some(notice) {
    panel.put(2, 7, notice, red)
  } else {
    panel.put(2, 7, "no repeat yet", muted)
  }

  panel
}

pub fn no_copy_panel(title: Str) -> Frame {
  var panel = blank()
  paint.border(edit panel, :light, faint, title, plain)
  for at, line in ["Press f to hold", "one pattern here", "and see whether", "it comes back."] {
    panel.put(2, 2 + at, line, muted)
  }

  panel
}

pub fn draw_advice(edit frame: Frame, row: Int, chosen: Kind?) {
  kind = chosen else return
  frame.put(1, row, "{kind.title}: ", bright)
  frame.append(kind.advice, plain)
}

fn draw_row_letters(edit panel: Frame, goal: Goal?) {
  for row, letter in row_letters {
    is_watched = goal is some(wanted) and is_in_goal(wanted, row)
    panel.put(2, 1 + row, letter, if is_watched { bright } else { muted })
  }
}

fn is_in_goal(goal: Goal, row: Row) -> Bool {
  match goal {
    :dark(only) | :full(only) => row == only
    :same(first, second) => row == first or row == second
  }
}

// A dimmed row has smaller lamps, so that it looks dim even without colors, and can still be read.
fn draw_lamps(edit panel: Frame, lamps: Lamps, is_dimmed: [Bool], lit_style: Style) {
  for row, counter in lamps {
    for lamp in 0..lamps_per_row {
      (shape, style) = match (is_lit(counter, lamp), is_dimmed[row]) {
        (true, false) => ("●", lit_style)
        (false, false) => ("○", faint)
        (true, true) => ("•", muted)
        (false, true) => ("·", faint)
      }

      panel.put(4 + 2 * lamp, 1 + row, shape, style)
    }
  }
}

fn mark_matching_rows(edit panel: Frame, frozen: Lamps, live: Lamps) {
  for row, counter in frozen {
    if counter == live[row] { panel.put(16, 1 + row, "=", ice) }
  }
}

fn goal_text(goal: Goal) -> Text {
  match goal {
    :dark(row) => "until {row_letters[row]} is dark"
    :full(row) => "until {row_letters[row]} is full"
    :same(first, second) => "until {row_letters[first]} equals {row_letters[second]}"
  }
}
