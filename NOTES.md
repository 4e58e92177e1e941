# Notes

## Rules that must always hold
1. A shaft's speed ratio is the exact fraction that my tooth counts give.
2. I'm never sent to one part alone by a peak that may be another's. I'm told of both if my recording can't tell them apart, if the peak lies in another gear's unbroken row of sidebands, or if it fits a bearing. So a brief's `look_at` has every part that its trend's evidence lists, and is never cut short, even if the part has another risen peak to itself.
3. A part that plainly vibrates is named, also when the speed moves within my tolerance, and no part is named without a peak to show for it.
4. I'm never told that a part is `steady` when the recordings couldn't show that. So a sensor that isn't picking up the gearbox never clears a part, and nor does a recent recording that has lost a mesh, or its sensor for a tenth of its length. A part is never `steady` with a peak that no earlier recording could hear.
5. My recording gives the same findings whatever else the server is doing.
6. My quick check doesn't wait for somebody's long comparison.
7. A recording that I was told is saved is there next season, unchanged, unless someone removes it.
8. A speed within my tolerance, whether it moves or not, never makes a rise of an unchanged peak that the earlier recordings showed. That comes first, so a real rise that an old peak could also explain is `unknown`. Nor does the speed's movement make an unchanged part `worse` or `possibly_worse`, or one that has doubled `steady`, unless it stays under the noise.
9. A part is never `steady` if its own peak has plainly more than doubled since its first level. Nor is a bearing whose free peak has plainly doubled, wherever within its slip the peak lies.
10. Describing bearings changes no verdict of a shaft, gear or mesh, and takes none of them off the suspects.
11. A brief's verdict, growth and counts are those of the full comparison of the same recordings.

Rules 4 and 8 don't cover a vibration that's hidden inside another's peak. README.md gives the other known limits.

## Other rules for a recording
- A shaft is looked for at 1 to 3 times its speed, and a mesh at 1 to 3 times its frequency. A gear is looked for 1 and 2 times its shaft's speed either side of each of those mesh frequencies. The main frequencies are a shaft's or a mesh's first, and a gear's nearest pair around the first.
- A recording's resolution is 6 divided by its length in seconds. A frequency fits a peak within half of that, plus the speed's tolerance as a share of the frequency.
- A peak is over 6 times the median around it, and within 80 dB of the strongest. Noise that climbs steeply toward 0 Hz can pass for one there. In a smear, which has 16 times the power of the noise and ends abruptly on both sides, the median is that of the noise beyond it. So it is in a crowd of sidebands, which within an octave on both sides falls 16 times lower than a resonance would.
- The speed is taken to have moved if a frequency fits a broad peak or more peaks than the parts explain at any one speed, or has the side peaks of a swing. A vibration whose loudness varies can count too. Otherwise it's taken as even, but trends still allow for a swing if noise or a neighbor could have hidden its signs.
- A frequency also isn't heard if a speed within the tolerance brings it within one resolution of zero or of half the sample rate. A part is too slow if a main frequency is below the range that's heard. A peak outside it still names its parts, but one that may be too high is no baseline for a rise.
- At an even speed, each frequency's evidence is the strongest peak that it fits, or else the strongest that it shares. If the speed moved, it's all the peaks that it fits, with their total power at their mean frequency. It's then shared with any neighbor whose swing could have made it, and unexplained peaks within the tolerance of each other count as one.
- However the speed moves within the tolerance, the amplitude of a plain peak that no other part shares is within a fifth of the true one. It takes in all that the movement has mixed into it, such as a gear's next sideband or a hum. No level is too high in itself, so a check ranks its suspects and condemns none.
- Where a gear's sidebands make an unbroken row of peaks on one side of one of its mesh's frequencies, every peak in the row may be that gear's, however far out. Any other part that it's put down to has the gear in `also`, in a check and in a trend. A row changes no verdict, so a bearing whose main frequency has an unchanged peak in one is `steady`, though a check calls it `ambiguous`.
- A row begins with any peak that's put down to a gear's first sideband, and ends at the first missing peak. A further sideband has a peak if it fits one, or is within the resolution of one. At an even speed, that also has to be one shaft's speed beyond the last, within the resolution. If the speed moved, the row takes in whatever a swing could have thrown from its peaks. A row's further peaks are still `unexplained` if they fit no part.
- Only the 20 strongest unexplained peaks are listed, and the summary counts them all.

## Other rules for a comparison
- The baseline is the median of the earlier recordings, of their older half or of their newer half, whichever is lowest. Of an even number, the median is the higher of the middle two. A recording with no peak counts as the least that it could have detected.
- A part is `steady` if none of its frequencies has risen, its main ones have held or stayed under the noise, and so has any other peak that it has shown. It's `unknown` if the recordings are too short or noisy, or its peaks too shared, to say. A newly heard harmonic with no peak is let off.
- A frequency that has no peak now, but has had one, must also have held against the baseline of just the recordings that had one. A shared peak then counts only as the least that could have been detected.
- A rise is from the most that a vibration could have been to the least that it can be. Those allow for a smear under the noise, unless a loud sharp peak shows that the speed was even. It also has to gain four times the noise. So a barely detected vibration that grows may be `unknown`.
- The most that a vibration could have been takes in every earlier peak that may have become it, whatever that was put down to. That's one that the change of speed would carry there, or that a swing could throw there, or a hum that was there already. So it's the `baseline` if such a peak has grown. A mesh that's 30 times the noise in both recordings shows the change of speed. Without one, it may be anything that the two tolerances allow.
- A sound part is `worse` too if it shares a peak that has grown, where the two would share it at the given speed or at the recording's own even speed. Where only movement during the recording mixes them, both are `unknown`.
- A peak has only held if no frequency has left it since. Its frequency must have been heard both then and now, and at an even speed must have fitted no second peak. A main frequency's peak must also have been its part's alone, and not since joined by a part that vibrated then. A recording too short to have shown a peak says nothing of its rise.
- A first level is the peak in the oldest of the earlier recordings where no other part shared it, and it wasn't a hum. A peak in another gear's row can be one, so after a wheel is repaired, it takes `from` to give its pinion a first level of its own.
- A doubling since the first level is judged as a rise is, and so is room for one. So a first peak that was in doubt leaves its part `unknown`, while a lesser frequency that the latest recording can't hear is let off. The evidence of a doubling has the first level as its `baseline`, unless that frequency has also risen in the ordinary way.
- An earlier peak is a hum if another recording has a peak at its frequency, though the speed has changed, and that isn't its part's own. The train's other peaks must show the change, unless no mesh has one. A peak there that's under half its size, or that the speed brought from elsewhere, doesn't count if the part still has its own. Each recording is held against eight on each side of it, the recent ones, and the slowest and the fastest.
- A hum counts as zero in the baseline that a peak must have held against, so a peak that has only a hum to be held against is `unknown`. It's still a baseline for a rise, and for a frequency with no peak.
- A dead recording is still saved. A recent one leaves no part `steady` even if all before it are dead too. Bearings count for nothing in that. A mistyped speed can make a recording dead too. A tenth of a recording is a tenth of its samples, rounded down, and may begin at any of them.
- A mesh is lost by its main frequency. The baseline is that of the peaks' amplitudes, even if those were shared or were hums. The level now is the most that its peak can be, or with no peak, the least that could have been detected.
- A comparison sees the recordings, tooth counts and bearings as they were when it began.
- A brief's `look_at` begins with the first trend's part. The others follow once each, those that share its fastest-growing peak first.

## Other rules for bearings
- A bearing's figures are over 0 and at most 1,000, its `slip_percent` is 0 to 10, and its name is unique. Bearings are given back in the order of their names. An empty list is the same as none.
- A bearing is looked for at 1 to 3 times each figure, with causes such as "2x inner race", and the three firsts are its main frequencies. Its slip is added to the speed's tolerance, both for what it fits and for what's heard.
- A bearing also fits a peak that only its highest slip and a fast motor together can reach, since the two compound. That only matters where their product, as a share of the frequency, is over a quarter of the resolution. By default, that's over 1,250 Hz in 30 seconds.
- A peak is *free* if it would be `unexplained` without bearings. A bearing's frequency has evidence for the strongest free peak that it fits, and for the strongest that's a shaft's, gear's or mesh's. If it fits none of a kind, it has the strongest that it shares.
- A frequency shares a bearing's peak if any speed within the tolerance, and any slip of its own, would put it within the resolution of that peak. A bearing's frequency shares the peak of a shaft, gear or mesh in the same way.
- So a bearing's peak can make a suspect of a shaft, gear or mesh. That evidence comes after the part's own, and only sets its amplitude if it has no other.
- Unless a loud sharp peak of the train's shows that the speed was even, a bearing's free peak takes in the fainter ones beside it that movement could have split from it. Those are still `unexplained` if they fit no bearing. They count as separate, unless the speed was seen to move and they mirror each other.
- Free peaks are held against free ones, or the noise where there was none, and the other kind against its own kind. A frequency has risen if either kind has. Bearings that have the same free peak are held against all that they had before.
- A new free peak isn't a rise if an earlier recording's length, tolerance or speed would have put it down to a shaft, gear or mesh that had a peak there. The bearing is then `unknown`. The same goes the other way round.
- Only a free peak can be a first level. If a bearing's have all been shared, a doubling since the oldest leaves it `unknown`.
- A bearing's peak is only taken for a hum if it stayed somewhere that the bearing no longer fits, since slip could explain the rest.
- A bearing isn't `steady` if, in a recent recording, one of its frequencies fits two separate free peaks, or a main one has a shared peak.

## Other rules for calls
- Samples that are all the same, or not all finite, are refused.
- The errors `bad_request`, `bad_token` and `busy` close the connection, and so do five idle minutes. A shutdown cuts off a call that takes over about three more seconds.
- A name is 1 to 64 lower-case letters, digits, dots, dashes or underscores. Speeds, tolerances, sample rates, and a bearing's figures and slip have at most three decimal places.
