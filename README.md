# Will It Ever Finish

This is a game for the terminal, about telling slow work from work that will never end. You're the night operator of a machine room. Six cabinets each run a tiny job, and show its five counters as rows of lamps. Some jobs will finish, and the others are going round in long loops. Your task is to cancel the loops to make way for the queue, and leave the working jobs alone. In the morning, a report tells you how you did.

## Catch your first loop
You need a terminal of at least 80 by 24. Build the game and start night 1, which always has the same jobs. Without `--night`, you get a night at random.

    stet build
    tmp/main --night 1

1. Read the briefing, and press Space twice, quickly. The first press takes you to the machine room, and the second pauses the night at 22:00.
2. Press 6 to choose cabinet 6, and f to freeze a copy of its lamps.
3. Press Space to let the night run. After twelve seconds, all five rows match the copy, and cabinet 6 says REPEATS FOREVER.

```
 WILL IT EVER FINISH  22:24 ━─────────────────────── steady   Score 0
╭ 1 LEDGER ────────╮╭ 2 BACKUP ────────╮╭ 3 MAILING ───────╮╭ COPY OF 6 ───────╮
│ A ○ ○ ○ ○ ● ○    ││ A ○ ○ ● ● ○ ○    ││ A ○ ○ ○ ● ● ●    ││ A ○ ○ ○ ○ ○ ○ =  │
│ B ○ ● ○ ● ● ●    ││ B ● ● ○ ○ ○ ●    ││ B ○ ○ ● ○ ○ ●    ││ B ● ○ ○ ○ ○ ○ =  │
│ C ○ ● ● ○ ○ ●    ││ C ○ ○ ○ ○ ● ●    ││ C ○ ○ ○ ○ ○ ●    ││ C ○ ○ ○ ● ○ ● =  │
│ D ○ ● ● ● ● ●    ││ D ○ ○ ○ ○ ● ○    ││ D ○ ● ● ○ ● ○    ││ D ● ○ ● ● ● ● =  │
│ E ○ ○ ● ○ ○ ●    ││ E ● ● ○ ● ○ ●    ││ E ○ ○ ○ ● ○ ●    ││ E ● ● ● ○ ● ○ =  │
│ until B equals C ││ until C is full  ││ until B is dark  ││ 24 min ago       │
│ ran 24 min       ││ ran 24 min       ││ ran 24 min       ││ job has repeated │
╰──────────────────╯╰──────────────────╯╰──────────────────╯╰──────────────────╯
╭ 4 CIPHER ────────╮╭ 5 SEATING ───────╮┏ 6 PAYROLL ━━━━━━━┓╭ QUEUE ───────────╮
│ A ● ● ○ ○ ● ○    ││ A ○ ○ ○ ○ ○ ●    │┃ A ○ ○ ○ ○ ○ ○ =  ┃│ SEATING          │
│ B ○ ○ ○ ○ ○ ●    ││ B ○ ● ● ○ ○ ○    │┃ B ● ○ ○ ○ ○ ○ =  ┃│ PAYROLL          │
│ C ○ ○ ○ ○ ○ ○    ││ C ○ ○ ○ ○ ○ ●    │┃ C ○ ○ ○ ● ○ ● =  ┃│ MAILING          │
│ D ● ● ● ● ○ ○    ││ D ○ ○ ● ○ ○ ○    │┃ D ● ○ ● ● ● ● =  ┃│ LEDGER           │
│ E ● ● ○ ○ ● ●    ││ E ○ ○ ○ ● ● ●    │┃ E ● ● ● ○ ● ○ =  ┃│ BACKUP           │
│ until D is dark  ││ until B is full  │┃ until E is dark  ┃│                  │
│ ran 24 min       ││ ran 24 min       │┃ REPEATS FOREVER  ┃│ 90 waiting       │
╰──────────────────╯╰──────────────────╯┗━━━━━━━━━━━━━━━━━━┛╰──────────────────╯
```

4. Press x to cancel the loop. A SEATING job takes its place, and this line appears below the cabinets.

```
 22:24  PAYROLL in cabinet 6 was canceled after 24 min.
```

The clock moves on every half second, so your times will be later if you're slower to pause or to cancel. The loop is caught all the same. Play on from there, or press q and then y to quit.

## Playing a night
A night runs from 22:00 to 06:00, which takes four minutes. Each job takes one step a minute, and finishes when its lamps meet the goal that's written below them. It then earns a point for each minute that it ran. A canceled job earns nothing.

A night has 96 jobs. Each group of six has one job of every kind, and two to four loops. A working job takes 30 to 180 minutes. A loop is 18 to 72 minutes long, and begins within the job's first hour.

| Key | What it does |
|-|-|
| 1 to 6, or the arrows | Choose a cabinet, and show advice on its kind of job |
| f | Freeze a copy of its lamps |
| a to e | Dim a row, or bring it back |
| x | Cancel the job, and admit the next |
| Space, - and + | Pause, slow down and speed up |
| ? and q | Show the briefing again, and quit |

The lamps are a job's entire state, so a match with the copy is a sure sign of a loop. No match may only mean that you froze the job before its loop began. You have just one copy, which is too slow to check every job, so a good score takes reading the lamps with the help of the advice.

The morning report shows how close each canceled job was to finishing. It also rates you against two rivals, one who cancels nothing and one who cancels every loop on sight. There, n starts another night and q quits. Each asks first, since a report can't be opened again.

## Replays
In the report, Up, Down, Page Up and Page Down choose a job, and Enter replays it. A replay says how the job ended, when it finishes or where its loop lies, and why the night's copy did or didn't catch a loop. Its minutes are the job's own, counted from its admission. The chart has a line for each lamp of one row, so a stuck lamp makes a stripe.

A replay opens paused, where the night left the job. A working job's replay ends at its finish. A loop's ends one whole loop after its first repeat or after the opening minute, whichever is later.

A replay has a copy of its own, so you can try again. Rows that are the same in the copy and in the minute shown get an "=". If you reach or jump over another minute with the copy's pattern, forward or back, the job is marked REPEATS FOREVER until you freeze again. The copy and the mark go when you leave.

```
 REPLAY  minute 72 of 96    ━━━━━━━━━━━━━━━━━━────── steady   PAUSED
╭ 6 PAYROLL ──────────╮╭ REPLAY'S COPY ───╮ It was canceled at 72.
│ A ○ ○ ○ ○ ○ ○ =     ││ A ○ ○ ○ ○ ○ ○ =  │ Its loop begins at 0
│ B ● ○ ○ ○ ○ ○ =     ││ B ● ○ ○ ○ ○ ○ =  │ and first repeats at 24.
│ C ○ ○ ○ ● ○ ● =     ││ C ○ ○ ○ ● ○ ● =  │
│ D ● ○ ● ● ● ● =     ││ D ● ○ ● ● ● ● =  │ THE NIGHT'S COPY
│ E ● ● ● ○ ● ○ = <   ││ E ● ● ● ○ ● ○ =  │ Your last copy, frozen at 10,
│ until E is dark     ││ frozen at 48     │ was given up too soon.
│ minute 72           ││ matched at 72    │ It would have matched at 34.
╰ REPEATS FOREVER ────╯╰──────────────────╯
 PAYROLL: Its row counts down, and may overshoot. Beware a lamp that stays lit.

 Row E from minute 0 to 72, with its leftmost lamp on top
 1  ■■■■■■■■■■■■············■■■■■■■■■■■■············■■■■■■■■■■■■············■
 2  ■■■■■■······■■■■■■······■■■■■■······■■■■■■······■■■■■■······■■■■■■······■
 3  ■■■···■■■···■■■···■■■···■■■···■■■···■■■···■■■···■■■···■■■···■■■···■■■···■
 4  ·········································································
 5  ■■■■■■■■■■■■■■■■■■■■■■■■■■■■■■■■■■■■■■■■■■■■■■■■■■■■■■■■■■■■■■■■■■■■■■■■■
 6  ·········································································
    ┬─────────┬─────────┬─────────┬─────────┬─────────┬─────────┬─────────┬──
    0         10        20        30        40        50        60        70
    Minutes are counted from the job's admission.
```

| Key | What it does |
|-|-|
| Left and Right | Step one minute |
| Page Up and Page Down | Go ten minutes back or forward |
| Home and End | Go to the ends |
| Space, - and + | Play or pause, slow down and speed up |
| f | Freeze a copy of the minute shown, unless the job finishes in it |
| Up and Down | Chart another row |
| Escape or q | Return to the report |

## What's proved
The proofs hold for every night and every move. They're about the game's rules, and not about whether the keys and the screen follow them. Nor do they show that the game never crashes: overflow and indexes are checked at run time where the compiler can't rule them out.

- **Every fate is true.** A job whose lamps repeat will never finish. A job finishes, or first repeats, on the very minute given.
- **The deal is as described above,** in its number of jobs, their mix and their lengths.
- **No job is lost or run twice.** Jobs come in fresh from the front of the queue, take one step a minute, and stay on show for three minutes once they finish.
- **Only finishing pays.** The score rises by a job's length when it finishes, and at no other time.
- **The copy is never wrong.** While you hold it, in the room or in a replay, it marks its job when its pattern comes back, and only then.
- **Freezing and dimming leave the work alone.** They change no job, score or clock.
- **The room's drawing gives no fate away,** even by a color. It depends only on what you're meant to see, such as the lamps and the marks.
- **The report is right about how close you were.** It's made at dawn, with the night's score and a line for each canceled job. The minutes that a job still needed are exact. A job that's called endless never finishes, and its loop is no shorter than the report says.
- **A replay and its copy have the job's real lamps,** however you move. It opens and ends as described above.
- **A replay is right about the night's copy.** One that it calls too early could never have matched, and one that was given up too soon would first have matched on the minute given.
- **A replay is long enough.** Its own copy can always be matched if it's from inside a loop, and never if it's from before.

## What's only tested
The tests try examples, and compare generated games with a plain version of the rules.

- **The screen** is read back to check its lamps, marks, charts, words and contrast. The proof about the room doesn't say that the drawing is right, and those about replays stop short of it.
- **The keys, the timer and the choice of screen** are only tested. That includes that they give no fate away, that Enter replays the selected job, that replaying changes nothing else, and that only y at the question leaves the report.
- **The machine's operations and goals** are tested by examples. The proofs and the plain version both take them as given.
- **Dealing** makes random jobs until one fits, so it isn't proved to end. It's also only tested that the game plays the night that was dealt, and that a job's kind or place in the queue doesn't settle its fate.
- **The rest of the report** is only tested: its order, its lines for the jobs that you didn't cancel, the count of jobs below, the rivals' scores and the rating.
- **The briefing's numbers and the advice** are only tested, leaving out a job's finishing minute, which comes too late to act on. The signs for PAYROLL and MAILING tell every loop from every working job. Every looping LEDGER shows its sign, and a working one, rarely, shows it until it finishes. The advice for BACKUP and SEATING is only a hint, and nothing checks it.

## The code
`stet prove` checks the proofs, and `stet test --scripts` runs the tests. NOTES.md has the rules that must always hold, and the finer ones that this page leaves out.

| In src/ | What it has |
|-|-|
| machine, job | The machine, why a repeat is endless, and the trial that establishes a fate |
| kinds, dealer | Six recipes for jobs with the advice on each, and the choice of fair ones |
| cabinet, night, report | The rules of a night, and what the morning makes of it |
| report_list | The report's list of jobs, and the selection in it |
| replay | A listed job's lamps in every minute, and what became of its copy |
| app, speed, view, main | The interface's state, its keys, and the terminal |
| briefing, room, report_screen, replay_screen | The drawing of each screen |
| panels, paint | The panels of lamps that the room and a replay share, and the colors and shapes of every screen |
| room_secrecy | The proof that the room hides every fate |
| samples, player, eyes | For tests: simple jobs, a player, and a reader of the screen |
| plain_night, plain_replay, comparison | For tests: plain versions of a night and a replay, and the games that are compared with them |
| replay_copy | The tests of a replay's own copy. Other tests are in the .tests file beside their module |
