# Will It Ever Finish

A night operator's game for the terminal. Six cabinets each run a tiny job, and show its five counters as rows of lamps. Some jobs will finish, and the others are going round in long loops. Cancel the loops to make way for the queue, leave the working jobs alone, and read the report in the morning. A night takes four minutes.

```
 WILL IT EVER FINISH  22:16 ──────────────────────── steady   Score 0
╭ 1 LEDGER ────────╮╭ 2 BACKUP ────────╮┏ 3 MAILING ━━━━━━━┓╭ COPY OF 3 ───────╮
│ A ○ ○ ○ ○ ○ ○    ││ A ○ ○ ○ ● ○ ○    │┃ A · • • • · · =  ┃│ A · • • • · · =  │
│ B ● ● ● ● ● ●    ││ B ○ ○ ○ ● ● ●    │┃ B ○ ○ ○ ● ● ●    ┃│ B ○ ○ ● ○ ● ○    │
│ C ○ ● ○ ○ ● ●    ││ C ○ ○ ○ ○ ○ ○    │┃ C ○ ○ ○ ○ ○ ● =  ┃│ C ○ ○ ○ ○ ○ ● =  │
│ D ● ● ● ○ ○ ○    ││ D ○ ○ ○ ● ○ ○    │┃ D ○ ● ● ○ ● ○ =  ┃│ D ○ ● ● ○ ● ○ =  │
│ E ○ ○ ● ○ ● ●    ││ E ● ● ● ○ ● ●    │┃ E · · • · • • =  ┃│ E · · • · • • =  │
│ until B equals C ││ until C is full  │┃ until B is dark  ┃│ 12 min ago       │
│ ran 16 min       ││ ran 16 min       │┃ ran 16 min  copy ┃│ no repeat yet    │
╰──────────────────╯╰──────────────────╯┗━━━━━━━━━━━━━━━━━━┛╰──────────────────╯
```

## Playing
It needs a terminal of at least 80 by 24.

    stet build
    tmp/main              # a night at random
    tmp/main --night 1    # the same jobs each time

| Key | What it does |
|-|-|
| 1 to 6, or the arrows | Choose a cabinet, and show advice on its kind of job |
| f | Freeze a copy of its lamps. There's one copy, which marks its job if the pattern comes back |
| a to e | Dim a row, or bring it back |
| x | Cancel the job, and admit the next |
| Space, - and + | Pause, slow down and speed up |
| ? and q | Help and quit |

A finished job earns a point for each minute that it ran, and a canceled job earns nothing. The copy gives a sure answer, but it's too slow to check every job, so a good score takes reading the lamps. The report shows how close each canceled job was. It also rates you against an operator who cancels nothing, and one who can see every fate.

## What's proved
- A job whose lamps repeat exactly will never finish.
- Every job's fate is true. One that's said to finish does so on that very minute, and one that's said to loop never does.
- A job that's left alone takes one step each minute.
- The frozen copy never marks a working job, and never misses a repeat of its pattern.
- The score rises by a job's length in the minute that it finishes, and at no other time. Canceling a job logs it, earns nothing, and admits the job at the front of the queue.
- The report has the night's score and every canceled job in the log. The minutes that it gives a job to finish are exact, and one that it calls endless is.
- Freezing and dimming don't change any job, the queue, the log or the clock.

## What's only tested
The proofs stop short of the screen. So the keys and all of the drawing are only tested, including that the lamps show the whole state and that the room doesn't give a fate away. So are the machine's operations, the dealer's mix of jobs, that dealing comes to an end, that no job is lost or run twice, that a loop's reported length is its shortest, and the two rivals' scores and the rating.

## The code
| In src/ | What it has |
|-|-|
| machine, job | The machine, why a repeat is endless, and the trial that establishes a fate |
| kinds, dealer | Six recipes for jobs, and the choice of fair ones |
| cabinet, night, report | The rules of a night, and what the morning makes of it |
| app, view, main | The interface's state, its keys, and the terminal |
| briefing, room, morning, paint | The drawing |
