# Will It Ever Finish

A night operator's game for the terminal. Six cabinets each run a tiny job, and show its five counters as rows of lamps. Some jobs will finish, and the others are going round in long loops. Cancel the loops to make way for the queue, leave the working jobs alone, and read the report in the morning. A night takes four minutes.

```
 WILL IT EVER FINISH  22:16 ──────────────────────── steady   Score 0
╭ 1 LEDGER ────────╮╭ 2 BACKUP ────────╮┏ 3 MAILING ━━━━━━━┓╭ COPY OF 3 ───────╮
│ A ○ ○ ○ ○ ○ ○    ││ A ○ ○ ○ ● ○ ○    │┃ A · • • • · · =  ┃│ A · • • • · · =  │
│ B ● ● ● ● ● ●    ││ B ○ ○ ○ ● ● ●    │┃ B ○ ○ ○ ● ● ●    ┃│ B ○ ○ ● ○ ● ○    │
│ C ○ ● ○ ○ ● ●    ││ C ○ ○ ○ ○ ○ ○    │┃ C ○ ○ ○ ○ ○ ● =  ┃│ C ○ ○ ○ ○ ○ ● =  │
│ D ● ● ● ○ ○ ○    ││ D ○ ○ ○ ● ○ ○    │┃ D ○ ● ● ○ ● ○ =  ┃│ D ○ ● ● ○ ● ○ =  │
│ E ○ ○ ● ○ ● ●    ││ E ● ● ● ○ ● ●    │┃ E · · • · • • =  ┃│ E · · • · • • =  │
│ until B equals C ││ until C is full  │┃ until B is dark  ┃│ 12 min ago       │
│ ran 16 min       ││ ran 16 min       │┃ ran 16 min  copy ┃│ no repeat yet    │
╰──────────────────╯╰──────────────────╯┗━━━━━━━━━━━━━━━━━━┛╰──────────────────╯
```

## Playing
It needs a terminal of at least 80 by 24.

    stet build
    tmp/main              # a night at random
    tmp/main --night 1    # the same jobs each time

| Key | What it does |
|-|-|
| 1 to 6, or the arrows | Choose a cabinet, and show advice on its kind of job |
| f | Freeze a copy of its lamps. There's one copy, which marks its job if the pattern comes back |
| a to e | Dim a row, or bring it back |
| x | Cancel the job, and admit the next |
| Space, - and + | Pause, slow down and speed up |
| ? and q | Help and quit |

A finished job earns a point for each minute that it ran, and a canceled job earns nothing. A match with the copy is a sure sign of a loop. No match may only mean that you froze it before the loop began, which can take an hour. The copy is too slow to check every job, so a good score takes reading the lamps. The report shows how close each canceled job was. It also rates you against an operator who cancels nothing, and one who cancels every loop on sight. There, n starts another night and q quits. Each asks first, since a report can't be opened again.

## Replays
In the report, Up, Down, Page Up and Page Down choose a job, and Enter replays it. A replay says how the job ended, when it finishes or where its loop lies, and why the night's copy did or didn't catch a loop. Its minutes are the job's own, counted from its admission. The chart has a line for each lamp of one row, so a stuck lamp makes a stripe.

A replay has a copy of its own, so you can try again. Rows that are the same in the copy and in the minute shown get an "=". If you reach or jump over another minute with the copy's pattern, forward or back, the job is marked REPEATS FOREVER until you freeze again. The copy and the mark go when you leave.

```
 REPLAY  minute 72 of 96    ━━━━━━━━━━━━━━━━━━────── steady   PAUSED
╭ 6 PAYROLL ──────────╮╭ REPLAY'S COPY ───╮ It was canceled at 72.
│ A ○ ○ ○ ○ ○ ○ =     ││ A ○ ○ ○ ○ ○ ○ =  │ Its loop begins at 0
│ B ● ○ ○ ○ ○ ○ =     ││ B ● ○ ○ ○ ○ ○ =  │ and first repeats at 24.
│ C ○ ○ ○ ● ○ ● =     ││ C ○ ○ ○ ● ○ ● =  │
│ D ● ○ ● ● ● ● =     ││ D ● ○ ● ● ● ● =  │ THE NIGHT'S COPY
│ E ● ● ● ○ ● ○ = <   ││ E ● ● ● ○ ● ○ =  │ Your last copy, frozen at 10,
│ until E is dark     ││ frozen at 48     │ was given up too soon.
│ minute 72           ││ matched at 72    │ It would have matched at 34.
╰ REPEATS FOREVER ────╯╰──────────────────╯
 PAYROLL: Its row counts down, and may overshoot. Beware a lamp that stays lit.

 Row E from minute 0 to 72, with its leftmost lamp on top
 1  ■■■■■■■■■■■■············■■■■■■■■■■■■············■■■■■■■■■■■■············■
 2  ■■■■■■······■■■■■■······■■■■■■······■■■■■■······■■■■■■······■■■■■■······■
 3  ■■■···■■■···■■■···■■■···■■■···■■■···■■■···■■■···■■■···■■■···■■■···■■■···■
 4  ·········································································
 5  ■■■■■■■■■■■■■■■■■■■■■■■■■■■■■■■■■■■■■■■■■■■■■■■■■■■■■■■■■■■■■■■■■■■■■■■■■
 6  ·········································································
    ┬─────────┬─────────┬─────────┬─────────┬─────────┬─────────┬─────────┬──
    0         10        20        30        40        50        60        70
    Minutes are counted from the job's admission.
```

| Key | What it does |
|-|-|
| Left and Right | Step one minute |
| Page Up and Page Down | Go ten minutes back or forward |
| Home and End | Go to the ends |
| Space, - and + | Play or pause, slow down and speed up |
| f | Freeze a copy of the minute shown, unless the job finishes in it |
| Up and Down | Chart another row |
| Escape or q | Return to the report |

## What's proved
These are proved of the game's rules. That each key does the right thing, and that the screen shows the right answer, is only tested.

**Jobs**
- A job whose lamps repeat exactly will never finish.
- Every job's fate is true. A working job finishes on the very minute given. A loop never finishes, and first repeats on the very minute given.
- A night is dealt 96 jobs, in groups of six. Each group has one job of every kind, and two to four loops.
- A working job takes 30 to 180 minutes. A loop is 18 to 72 minutes long, and begins within the job's first hour. The dealer makes random jobs until one fits these limits, so dealing isn't proved to end.

**The night**
- A job that's left alone takes one step each minute.
- Jobs are admitted from the front of the queue, and start with no copy, mark or dimming.
- A finished job stays on show for exactly three minutes, with its last lamps. Its copy and its dimming stay too, unless you change them.
- No job is lost or run twice. Each is either waiting, running, or recorded as finished or canceled.
- The score rises by a job's length in the minute that it finishes, and at no other time. A canceled job earns nothing.
- The frozen copy marks its job REPEATS FOREVER when all of its lamps come back, and at no other time. So it never marks a working job, and misses no repeat while you hold it.
- Freezing moves the one copy to the chosen running job, and dimming switches one row of one cabinet. Neither changes a job, a mark, the queue, the score or the clock.
- The room's drawing doesn't give a fate away, even by a color. It depends only on the jobs' kinds, goals, lamps and times, the copy, the marks, the dimming, the clock, the score, the last job to end and your controls.

**The report**
- The report is made at dawn, with the night's score and every job that finished or was canceled. Each canceled job gets a line in its list. That the other jobs get one is only tested.
- The minutes that a job still needed are exact. A job that's called endless never finishes, and its loop is no shorter than the report says.

**Replays**
- A replay has its job's true lamps for every minute, however you move. It opens paused, where the night left the job.
- A working job's replay ends at its finish. A loop's ends one whole loop after its first repeat or after the opening minute, whichever is later.
- For a loop, a replay knows when you last froze it in the night and when it was marked, and tells of a match if there was one. A copy that it says was frozen before the loop began could never have matched. One that it says was given up too soon would first have matched on the very minute given. Nothing that you do in the replay changes this account.
- A replay opens with no copy of its own and no mark. Freezing takes the minute shown and clears the mark, without pausing, and does nothing at a finish. However you then move, the copy keeps that minute's true lamps.
- A replay's copy marks its job as soon as you reach or jump over another minute with the same lamps, and at no other time. So it never marks a working job. The mark stays until the next freeze.
- A copy from any minute inside a loop can be matched within its replay: going to the end and then to the start always marks the job. A copy from before the loop never marks it.

None of this proves that the program never crashes. Overflow and indexes are checked at run time where the compiler can't rule them out.

## What's only tested
- **What the screen shows.** The proof about the room says what can't affect it, and not that it's right. Tests read back every pattern of every row, dimmed or not, the lamps' contrast, the words for every goal, and the copy's age. They also read the report's lines, and a replay's lamps, copy, "=" signs, mark, chart and words. The proofs about replays stop short of the drawing.
- **The keys, the timer and the choice of screen,** including that they don't give a fate away. Generated games on dealt nights are compared with a plain version of the rules, after each move and in the morning, when every listed job is selected and replayed. That's also what checks that Enter opens the selected job, and that replaying changes nothing else, whatever you freeze. Generated runs of keys check that only y at the question leaves the report.
- **The machine's operations and goals.** The proofs and the plain version both take these as given.
- **That dealing ends,** that the game plays the night that was dealt, and that a job's kind or its place in the queue doesn't settle its fate.
- **The rest of the report:** the order of its list, the count of jobs below those in view, the time and cabinet of a finished job, that it lists every job that's still running at dawn, the two rivals' scores and the rating.
- **The numbers in the briefing, and the advice.** A job's finishing minute comes too late to act on, so it doesn't count here. Over the rest of a job's run, the signs for PAYROLL and MAILING tell every loop from every working job. Every looping LEDGER shows its sign, and a working one, rarely, shows it until it finishes. The advice for BACKUP and SEATING is only a hint, and nothing checks it.

## The code
| In src/ | What it has |
|-|-|
| machine, job | The machine, why a repeat is endless, and the trial that establishes a fate |
| kinds, dealer | Six recipes for jobs, and the choice of fair ones |
| cabinet, night, report | The rules of a night, and what the morning makes of it |
| replay | A listed job's lamps in every minute, and what became of its copy |
| app, speed, view, main | The interface's state, its keys, and the terminal |
| briefing, room, morning, replay_screen, paint | The drawing |
| room_secrecy | The proof that the room hides every fate |
| samples, player, eyes, plain_night, plain_replay | For tests: simple jobs, a player, a reader of the screen, and plain versions of a night and a replay |
