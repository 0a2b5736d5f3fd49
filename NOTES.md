# Notes

## Open questions about the spec
- **How many frozen copies are there?** The spec says "a copy of one pattern". There is one for the whole room, so freezing another gives up the first.
- **Does the game announce a repeat?** The spec only says that the copy is for comparison. A repeat lasts half a second, so the copy marks its job when every lamp matches. The other five cabinets are left to the player's eyes.
- **What is completed work worth?** One point for each minute that the finished job ran.
- **May a player count cards?** Six jobs have two to four loops, so once four have gone one way, the rest must go the other. That settles the last job in 2 hands of 9, which rule 8 doesn't allow for. On night 1, cabinets 1 to 4 work, so 5 and 6 must loop. Tossing a coin for each job would stop it, but would make nights less even and change every numbered night.
- **Should "If you had seen every fate" be the best possible score?** That rival only cancels loops. Also canceling the jobs that can't finish by dawn earns about 8% more, and 2751 against 2464 on night 1. A stronger rival would make the ratings harder to reach.
- **Should q always ask first?** It asks in the room, and in the help after 22:00. It quits at once in the help at 22:00, while the terminal is too small, and on the report. So a q that lands just after dawn closes the report unread.
- **Should the advice on BACKUP and SEATING be a sure sign?** It's only a hint. A working job can go nearly two hours without getting further, as in night 173's cabinet 6 and night 226's cabinet 1. The dealer could throw such jobs out.

## Rules that must always hold
1. If I see a job's lamps repeat exactly, that job will never finish.
2. The fate that a job was dealt with is true. Left alone, it finishes on the very minute, or never.
3. The frozen copy never calls a working job a loop, and never misses a repeat of its pattern.
4. I'm paid once for each job that finishes, and nothing for one that I canceled, however close it was.
5. The morning report lists every job that I canceled, and tells the truth about how close it was.
6. Freezing and dimming only change what I see. Every lamp stays readable, and no job runs differently.
7. A cabinet shows me its job's entire state and its true goal.
8. The room never gives a fate away. I learn one only from the lamps, the copy or the morning report.

## Other rules
- A night runs from 22:00 to 06:00, and a job takes one step a minute. A minute lasts half a second, or a whole one when slow and an eighth when fast.
- The queue starts with 96 jobs and isn't refilled. Once it runs out, cabinets stand empty.
- Each six jobs in the queue have one of every kind, and two to four loops.
- A working job takes 30 to 180 minutes. A loop is 18 to 72 minutes long, and begins within the job's first hour. A copy that's frozen before then never matches.
- A finished job stays on show for three minutes, and can't be canceled or frozen. A canceled job is replaced at once. Jobs come from the front of the queue, and if several cabinets fall free together, the lowest number is filled first.
- A job that finishes at 06:00 is paid. One that's still running then earns nothing, and the report gives its fate too.
- The copy compares all five rows, dimmed or not. A job keeps its mark when the copy moves on. The copy, the mark and the dimming all leave with their job.
- Freezing, dimming and canceling work while the night is paused.
- The night waits during the briefing, during the question about quitting, and while the terminal is too small. Quitting before dawn gives no report. Nothing is saved.
- A score at or below that of canceling nothing gets one of the two lowest ratings. Above that, the rating rises at 45%, 60% and 75% of the score for seeing every fate.
