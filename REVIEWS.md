# Reviews

## 2027-01-08, of 3eb14d4: three bugs
All were seen in the built server. Unless it says otherwise, the train is 23 teeth driving 97, and there are six seasons, oldest first. Each is 30 seconds at 2,048 samples a second and an even 1,485 rpm, with the default tolerance, white noise of standard deviation 0.05, and the mesh (569.25 Hz) at 1.

### 1. After the sample rate is raised, a harmonic grows nine times and the gearbox is `steady`
- **Input:** Every season also has 24.75 Hz at 0.2. The last three are at 4,096 samples a second, and have twice the mesh's frequency (1,138.5 Hz) at 1, 3 and 9. The first three can't hear that.
- **Right:** The mesh isn't `steady`, so neither is the brief. Rule 4 rules it out, and so does README.md's `steady`, which needs "any other peak that it has shown" to have held. NOTES.md says that a peak has only held if it was "heard both then and now".
- **Got:** All five parts and the brief are `steady`. With `from` at the fourth season, the same recordings give `worse`, with growth 9.
- **A bearing too:** On shaft 0, with outer 11.4, inner 13.6 and roller 11.1, its free "3x inner race" peak (1,024.95 Hz) is 0.1, 0.3 and 0.9 in those three seasons. All six parts and the brief are `steady`. README.md's section on proofs lets that off for bearings, but rules 4 and 12 don't.

### 2. A speed within the tolerance makes a sound, silent gear `worse`, with growth 104
- **Input:** Bearing "in" is on shaft 0, with outer 5.3, inner 7.7 and roller 4.4. Every season has its "3x inner race" at 576.9 Hz and 0.3, so neither its size nor its slip changes. In the last three, the motor runs evenly 0.15% slow, which moves every frequency alike. `rpm` is still 1,485.
- **Right:** No part is `worse` or `possibly_worse`, by rule 8. Nothing has grown, and nothing is hidden in another's peak. README.md only warns of a peak that *slips* onto a gear's frequency.
- **Got:** "stage 1 driven gear" is `worse`, with amplitude 0.2995 and baseline 0.002891. The brief is `worse`, with `look_at` "stage 1 driven gear or bearing in" and growth 104. If the motor isn't slow, all six parts are `steady`.
- **Other ways in:** The last three keep 1,485 rpm but swing by 0.15% every five seconds (growth 80, where NOTES.md says "both are `unknown`"), or are even but give a tolerance of 0.5 (growth 104). With no bearing described, the slow motor gives the same growth, and the brief sends me to the gear alone.

### 3. A bearing whose peak grows five times is `steady`, if a louder mesh is within its slip
- **Input:** As in bug 2, with its slow motor, but the bearing's peak is 0.1, 0.1, 0.1, 0.5, 0.5 and 0.5.
- **Right:** The bearing isn't `steady`, by rules 4 and 8, and by README.md's "a loud gear nearby doesn't hide a bearing's growth". Its peak isn't inside a louder one: it stands alone, 7.6 Hz from the mesh's, at a resolution of 0.2 Hz.
- **Got:** "bearing in" is `steady`, while the sound driven gear is `worse` by that very peak, with the bearing in `also`. So the brief does name the bearing, but counts it as `steady`. If the motor isn't slow, the bearing is `worse`, with growth 4.99.
- **With no change of speed:** Put the peak at 575.5 Hz in every season. The gear is `worse` with growth 4.98, and the bearing is `steady`. With 24.75 Hz at 1 in place of the mesh, both are `worse`.

### For the owner to decide
These follow the documents, or lie in a gap that they name, but could put a wrong line on the work list.
- **Should a brief be `steady` while an unexplained peak grows?** A peak at 87.6 Hz went from 0.05 to 2 with no bearings described, and so did one at a cage's frequency (9.86 Hz) with the bearing described. Both briefs were `steady`. A comparison never mentions such peaks.
- **Should a slightly wrong speed clear a part?** The mesh went from 1 to 5 in the last season, whose `rpm` was given as 1,480. The shaft's 24.75 Hz, at 0.2, still fitted, so the recording wasn't dead, and the brief was `steady`.
- **Should a dead earlier recording be a baseline?** Noise alone, and then three seasons with the mesh at 1, give `worse` with growth 331. A first `rpm` given as 1,480 does much the same. A brief doesn't show that the baseline was noise.
- **Are this many false alarms from slip acceptable?** Of 356 drawn, unchanged drives with up to eight bearings, 34 had a brief of `worse` or `possibly_worse`, often with a growth of 20 to 180. In most, a bearing's peak had moved onto or off a silent shaft's or gear's frequency. Some of those may be bug 2.
- **Should an `unknown` brief say what's unknown?** Another 254 of those 356 were `unknown`. So is a sound three-stage drive (23:97, 19:83, 21:104) recorded for 30 seconds, only because shaft 3 is too slow.
- **Should a past spike lead the brief?** The shaft at 0.2, 0.2, 0.2, 2, 0.2 and 0.2, with a mesh that triples in the last season, gives `look_at` "shaft 0". The mesh only shows in `counts`.
- **Should a later rise show after a repair, without `from`?** A mesh at 5, 5, 5, 1, 2 and 4 is `steady`.
- **Should a small comparison wait for the largest?** Behind one, a comparison of two recordings took 37 s. Behind two, it was `busy` after a minute, though README.md only says that it waits.

### Also tried, with nothing else found
- 3,500 drawn drives of one to three stages, with bearings, slip, drift, swings and mixed lengths, speeds and tolerances. Every brief agreed with its full comparison, bearings changed no other verdict, and no check missed a vibrating part or named a sound one alone.
- 3,000 drawn series at the limits of teeth, speed, rate, tolerance and amplitude, with knocks, steps and ramps. None gave a panic or a number that wasn't finite.
- Checks of 4,194,304 samples with 12 stages and 50 bearings took 2.5 s at most. A brief of 5,000 two-second recordings of such a train took 39 s and 1.2 GB, and rechecks took under 10 ms meanwhile.
- Six kills and shutdowns during four callers' uploads lost or changed none of 189 acknowledged recordings. Eight callers raced for one `taken`, and one won. An upload that was cut short wasn't saved. Replacing and removing a gearbox didn't change a running brief.
- No token, an empty one, odd values of `brief`, repeated and misspelled fields, and times with offsets, leap seconds and far years.
