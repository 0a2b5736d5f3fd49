# Notes

## Open questions about the spec
None.

## Rules that must always hold
1. If I see a job's lamps repeat exactly, that job will never finish.
2. The fate that a job was dealt with is true. Left alone, it finishes on the very minute, or never.
3. The frozen copy never calls a working job a loop, and never misses a repeat of its pattern, in the room or in a replay.
4. I'm paid once for each job that finishes, and nothing for one that I canceled, however close it was.
5. The morning report lists every job that I canceled, and tells the truth about how close it was.
6. Freezing and dimming only change what I see. Every lamp stays readable, and no job runs differently.
7. A cabinet shows me its job's entire state and its true goal.
8. Nothing gives a fate away before dawn. I learn one only from the lamps, the copy, counting the loops among six jobs, or the morning report.
9. A replay and its copy show exactly the lamps that the job showed, or would have shown, at the minutes that they name, however I move. All that a replay says of the job and my copy is true.
10. Nothing that I do in a replay earns anything, changes the report, or changes what a replay says became of the night's copy.
11. A copy that I freeze at any minute inside a loop can be matched within that replay. One from before the loop never is.
12. While the report or a replay is on show, only y at the question, or Ctrl-C, loses the report.
13. The number in "↓ N more" is exactly the number of jobs below.

## Other rules
### The night
- A minute lasts half a second, or a whole one when slow and an eighth when fast.
- The queue isn't refilled. Once it runs out, cabinets stand empty.
- A finished job that's on show can't be canceled or frozen. A canceled job is replaced at once. If several cabinets fall free together, the lowest number is filled first.
- A job that finishes at 06:00 is paid. One that's still running then earns nothing, and the report gives its fate too.
- The copy compares all five rows, dimmed or not. In the room, a job keeps its mark when the copy moves on. The copy, the mark and the dimming stay with a finished job while it's on show, and all leave with their job.
- Freezing, dimming and canceling work while the night is paused.
- The night waits during the briefing and the question about quitting. The night and a replay both wait while the terminal is too small.

### Quitting
- Quitting before dawn gives no report. Nothing is saved.
- q asks first in the room, and in the briefing after 22:00. It quits at once in the briefing at 22:00, and while the terminal is too small, even if the report or a replay is open. Ctrl-C always ends the game at once.
- The report's question, "Leave this report? It can't be opened again.", takes the place of its row of keys. y then quits, or starts another night in the room at the same speed. n or Escape stays, and other keys do nothing, q included.

### The report
- The rival who sees every fate cancels only loops, so that score can be beaten.
- A score at or below that of canceling nothing gets one of the two lowest ratings. Above that, the rating rises at 45%, 60% and 75% of the score for seeing every fate.
- One job is selected, at first the top one. The list scrolls to keep it in view, with any headings next to it. Page Up and Page Down move about a screen, and never scroll past a line unseen. The report comes back as it was from a replay or the question.
- If only headings are left below the list, it says "↓ more". If nothing is, it says nothing.

### Replays
- A replay's minutes begin at 0, and it dims nothing.
- A finish that the night never reached, beyond a cancel or dawn, "would have finished", and shows no points.
- Every key that moves through a replay's minutes pauses it, and stops at the ends. Play stops at the end, where Space does nothing. Each replay starts at the room's speed, and a change of speed is for that replay alone.
- The chart has the 73 minutes that end with the one shown. Minutes before 0 are blank. It starts on the first row that the goal names. Choosing another stops at A and E, and doesn't pause.
- A replay gives the minute when its job ended, and those when a loop begins and first repeats. It explains the night's copy of a loop by the first of these that fits: it matched, with the minute of the job's first mark; the job was never frozen; its last copy was frozen before the loop began, with that minute; or that copy was given up too soon, with the minutes when it was frozen and would have matched.
- A replay opens with no copy and no mark. f doesn't pause, and takes the mark away even if the minute shown is already the copy's. It works at the end of a loop's replay, and a copy from that last loop is matched by going back. If f arrives in the instant between a minute falling due and its being drawn, it freezes that new minute.
- A replay's copy names the first minute that matched it, until the next freeze. Going back to the frozen minute itself gives no mark.
