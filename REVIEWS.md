# Reviews
The owner has answered all five questions below, in the ticket "A lost report, a copy that can't match, and a wrong count". NOTES.md and README.md have the answers.

## 2027-01-09, at 21d9f38
No bug found.

### What was tried
- Nights 1 to 1000 were run on a separate model of the machine. All 96,000 fates were true. The advice on PAYROLL and MAILING was always right, and so was LEDGER's but for the last point below.
- Nights 1, 2, 3 and 173 were played in the built program, with random freezes, cancels and dimming, and then all 188 listed jobs were replayed with random moves and freezes. About 4,000 screens agreed with the model on lamps, copies, marks and scores, and on a replay's "=" signs and account of the night's copy. The report was unchanged after each replay.
- Held keys, 90 seconds of random keys, unknown keys, a paste, Ctrl-Z, a hangup, no terminal, no color, sizes from 1 by 1 to 400 by 120, and the largest night number. Nothing panicked or lagged.
- f was pressed 350 times in a replay playing fast. Five presses took the minute after the one last read from the screen, as NOTES.md allows. The copy names its minute, so this does no harm.

### For the owner to decide
Each of these follows the rules as written.
1. **Should a replay say when it ends too soon for its copy to match?** On night 1, cancel cabinet 6 at 22:00. In its replay, press Page Down, f, End and Home. The copy of minute 10 is inside the loop, and would match at 34, but the replay ends at 24. So it says "no repeat yet" wherever you go, just as a copy from before a loop does. The same goes for minutes 1 to 23. Any loop that was canceled or met the dawn well before its first repeat has such minutes, all of them later than the night got to.
2. **Should q ask first in two more places?** A second q on leaving a replay quits, and the report and all of its replays are lost. One q while the terminal is too small ends a night in progress. The ticket for replays settled where q asks, so this is only a reminder of what it costs.
3. **Is LEDGER's advice meant to be a sure sign?** On night 808, cancel cabinet 1 at 22:00. In the LEDGER that comes in, the leftmost lamps of A and D disagree from minute 0 to 29, and it finishes at 30. README.md says that the sign tells every loop from every working job, which holds here only by counting the finish itself. This was 2 of 8,054 working ledgers, and both ended within 35 minutes.

## 2027-01-09, at 24ab26c
No bug found. This review looked where the one above didn't: at the report, the clock and the terminal.

### What was tried
- **Dealing and the rivals.** Nights 1 to 69,242 were dealt. Dealing always ended, no two nights were alike, and both rivals' scores agreed with a separate model on every night. In the first 500, neither a job's kind nor its goal hinted at its fate.
- **The score and the rating,** in the built program. On night 2783, canceling every loop on sight scored exactly the rival's 2553. Doing nothing on night 66573 tied the other rival at 1272, and took 240.0 seconds. On night 1, emptying the queue at 22:00 left all 96 jobs in the report.
- **The report's list.** Every position that its four keys can reach was drawn, for 2,800 mixes of canceled, running and finished jobs, empty sections included. The selection was always in view, and no page skipped a line.
- **Dawn.** Fourteen keys or runs of keys were sent a millisecond before 06:00, on the stroke, and a millisecond after. Each acted on the room or on the report, and never on both.
- **The clock.** It keeps its beat under repeated arrows and f, and under Ctrl-S. It doesn't rush to catch up after the process is stopped. It waits through a resize during the question about quitting.
- **The terminal.** Lit, dark and dimmed lamps keep their shapes, and a color apart from the background, under ten values of TERM. Home and End work in three encodings, and Left and Right in two. SIGTERM, SIGINT and SIGQUIT put the terminal back. Sizes of 0 by 0 and 1000 by 300 play at full speed. Piped input or output and bad night numbers are refused with a message.

### For the owner to decide
Neither breaks a written rule. The three questions above are still open.
1. **Should "↓ N more" in the report count jobs?** It counts lines, with headings and blank ones, so it can be four too high. On night 1, pause at 22:00 and cancel cabinet 6 until it's empty. The report shows 13 of its 96 jobs, and says "↓ 87 more" where 83 are left.
2. **Should n ask before it throws the report away?** Like q in question 2 above, one n loses the report and its replays, even a millisecond after dawn. It's also the key for "stay" in the question about quitting. The old night's number is then shown nowhere, so a random night can't be played again unless it was noted.
