// Draws the note that explains the game.
import extra/tui { Frame }
import ./paint { amber, bright, muted, plain }

const note = """
  You have the machine room from 22:00 to 06:00. Each of six cabinets runs a
  job, and shows its five counters as rows of lamps. About half of the jobs
  will finish, in 30 minutes to 3 hours. The others are going round in loops
  of 18 to 72 minutes, and will hold their cabinets all night if you let them.

  The lamps are a job's entire state. If all five rows ever come back to the
  same pattern, the job will never finish. If only four do, it still might.

  A finished job earns a point for each minute that it ran. A canceled job
  earns nothing, however close it was. You'll find out in the morning.
  """

const controls: [(Str, Str); 5] = [
  ("1-6", "Choose a cabinet, and read the advice on its job at the bottom."),
  ("f", "Freeze a copy of its lamps, which will spot an exact repeat. You"),
  ("", "have just one copy, and some jobs take a while to start looping."),
  ("a-e", "Dim a row that distracts you, or bring it back."),
  ("x", "Cancel the job, and admit the next from the queue."),
]

pub fn draw(edit frame: Frame, night_number: Int) {
  frame.put(2, 1, "● ○ ● ●  WILL IT EVER FINISH  ● ● ○ ●", amber)
  frame.append("   night {night_number}", muted)
  for at, line in note.lines() { frame.put(2, 3 + at, line, plain) }
  for at, (key, action) in controls {
    frame.put(4, 15 + at, key, bright)
    frame.put(10, 15 + at, action, plain)
  }

  paint.key_help(edit frame, 23, [("space", "go to the machine room"), ("q", "quit")])
}
