# Notes

## Open questions
- **Are there planetary or branching trains?** A train is taken to be a chain of stages, in each of which one gear drives another. An idler is the driven gear of one stage and the driver of the next.
- **How much growth is "getting worse"?** The spec doesn't say, so it's 1.5 times the earlier level. Nor does it give a level that is too high, so a check ranks its suspects and condemns none.
- **Are a gearbox's recordings alike?** They're assumed to come from one sensor position, in one unit, at a similar load, and through an anti-aliasing filter. Parts are followed across motor speeds, but their levels aren't corrected for speed.

## Rules that must always hold
1. A shaft's speed ratio is the exact fraction that my tooth counts give.
2. If my recording can't tell two parts apart, I'm told of both, and never sent to just one.
3. A part that plainly vibrates is named, and no part is named without a peak to show for it.
4. I'm never told that a part is steady when the recordings couldn't show that.
5. My recording gives the same findings whatever else the server is doing.
6. My quick check doesn't wait for somebody's long comparison.
7. A recording that I was told is saved is there next season, unchanged, unless someone removes it.
