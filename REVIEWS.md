# Reviews

## 2027-01-09, at 21d9f38
No bug found.

### What was tried
- Nights 1 to 1000 were run on a separate model of the machine. All 96,000 fates were true. The advice on PAYROLL and MAILING was always right, and so was LEDGER's but for the last point below.
- Nights 1, 2, 3 and 173 were played in the built program, with random freezes, cancels and dimming, and then all 188 listed jobs were replayed with random moves and freezes. About 4,000 screens agreed with the model on lamps, copies, marks and scores, and on a replay's "=" signs and account of the night's copy. The report was unchanged after each replay.
- Held keys, 90 seconds of random keys, unknown keys, a paste, Ctrl-Z, a hangup, no terminal, no color, sizes from 1 by 1 to 400 by 120, and the largest night number. Nothing panicked or lagged.
- f was pressed 350 times in a replay playing fast. Five presses took the minute after the one last read from the screen, as NOTES.md allows. The copy names its minute, so this does no harm.

### For the owner to decide
Each of these follows the rules as written.
1. **Should a replay say when it ends too soon for its copy to match?** On night 1, cancel cabinet 6 at 22:00. In its replay, press Page Down, f, End and Home. The copy of minute 10 is inside the loop, and would match at 34, but the replay ends at 24. So it says "no repeat yet" wherever you go, just as a copy from before a loop does. The same goes for minutes 1 to 23. Any loop that was canceled or met the dawn well before its first repeat has such minutes, all of them later than the night got to.
2. **Should q ask first in two more places?** A second q on leaving a replay quits, and the report and all of its replays are lost. One q while the terminal is too small ends a night in progress. The ticket for replays settled where q asks, so this is only a reminder of what it costs.
3. **Is LEDGER's advice meant to be a sure sign?** On night 808, cancel cabinet 1 at 22:00. In the LEDGER that comes in, the leftmost lamps of A and D disagree from minute 0 to 29, and it finishes at 30. README.md says that the sign tells every loop from every working job, which holds here only by counting the finish itself. This was 2 of 8,054 working ledgers, and both ended within 35 minutes.
