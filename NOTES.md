# Notes

## Open questions about the spec
- **How many frozen copies are there?** The spec says "a copy of one pattern". There is one for the whole room, so freezing another gives up the first.
- **Does the game announce a repeat?** The spec only says that the copy is for comparison. A repeat lasts half a second, so the copy marks its job when every lamp matches. The other five cabinets are left to the player's eyes.
- **What is completed work worth?** One point for each minute that the finished job ran.

## Rules that must always hold
1. If I see a job's lamps repeat exactly, that job will never finish.
2. The fate that a job was dealt with is true. Left alone, it finishes on the very minute, or never.
3. The frozen copy never calls a working job a loop, and never misses a repeat of its pattern.
4. I'm paid once for each job that finishes, and nothing for one that I canceled, however close it was.
5. The morning report lists every job that I canceled, and tells the truth about how close it was.
6. Freezing and dimming only change what I see. Every lamp stays readable, and no job runs differently.
