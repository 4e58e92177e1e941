# Reviews
Bugs 1, 2, 4, 5 and 6 below are fixed, apart from bug 5's case of a described bearing. The owner has settled that case, bug 3 and all of the questions. Whatever of them still holds is a limit in README.md.

## 2027-01-08, of 3eb14d4: three bugs
All were seen in the built server. Unless it says otherwise, the train is 23 teeth driving 97, and there are six seasons, oldest first. Each is 30 seconds at 2,048 samples a second and an even 1,485 rpm, with the default tolerance, white noise of standard deviation 0.05, and the mesh (569.25 Hz) at 1.

### 1. After the sample rate is raised, a harmonic grows nine times and the gearbox is `steady`
- **Input:** Every season also has 24.75 Hz at 0.2. The last three are at 4,096 samples a second, and have twice the mesh's frequency (1,138.5 Hz) at 1, 3 and 9. The first three can't hear that.
- **Right:** The mesh isn't `steady`, so neither is the brief. Rule 4 rules it out, and so does README.md's `steady`, which needs "any other peak that it has shown" to have held. NOTES.md says that a peak has only held if it was "heard both then and now".
- **Got:** All five parts and the brief are `steady`. With `from` at the fourth season, the same recordings give `worse`, with growth 9.
- **A bearing too:** On shaft 0, with outer 11.4, inner 13.6 and roller 11.1, its free "3x inner race" peak (1,024.95 Hz) is 0.1, 0.3 and 0.9 in those three seasons. All six parts and the brief are `steady`. README.md's section on proofs lets that off for bearings, but rules 4 and 12 don't.

### 2. A speed within the tolerance makes a sound, silent gear `worse`, with growth 104
- **Input:** Bearing "in" is on shaft 0, with outer 5.3, inner 7.7 and roller 4.4. Every season has its "3x inner race" at 576.9 Hz and 0.3, so neither its size nor its slip changes. In the last three, the motor runs evenly 0.15% slow, which moves every frequency alike. `rpm` is still 1,485.
- **Right:** No part is `worse` or `possibly_worse`, by rule 8. Nothing has grown, and nothing is hidden in another's peak. README.md only warns of a peak that *slips* onto a gear's frequency.
- **Got:** "stage 1 driven gear" is `worse`, with amplitude 0.2995 and baseline 0.002891. The brief is `worse`, with `look_at` "stage 1 driven gear or bearing in" and growth 104. If the motor isn't slow, all six parts are `steady`.
- **Other ways in:** The last three keep 1,485 rpm but swing by 0.15% every five seconds (growth 80, where NOTES.md says "both are `unknown`"), or are even but give a tolerance of 0.5 (growth 104). With no bearing described, the slow motor gives the same growth, and the brief sends me to the gear alone.

### 3. A bearing whose peak grows five times is `steady`, if a louder mesh is within its slip
- **Input:** As in bug 2, with its slow motor, but the bearing's peak is 0.1, 0.1, 0.1, 0.5, 0.5 and 0.5.
- **Right:** The bearing isn't `steady`, by rules 4 and 8, and by README.md's "a loud gear nearby doesn't hide a bearing's growth". Its peak isn't inside a louder one: it stands alone, 7.6 Hz from the mesh's, at a resolution of 0.2 Hz.
- **Got:** "bearing in" is `steady`, while the sound driven gear is `worse` by that very peak, with the bearing in `also`. So the brief does name the bearing, but counts it as `steady`. If the motor isn't slow, the bearing is `worse`, with growth 4.99.
- **With no change of speed:** Put the peak at 575.5 Hz in every season. The gear is `worse` with growth 4.98, and the bearing is `steady`. With 24.75 Hz at 1 in place of the mesh, both are `worse`.

### For the owner to decide
These follow the documents, or lie in a gap that they name, but could put a wrong line on the work list.
- **Should a brief be `steady` while an unexplained peak grows?** A peak at 87.6 Hz went from 0.05 to 2 with no bearings described, and so did one at a cage's frequency (9.86 Hz) with the bearing described. Both briefs were `steady`. A comparison never mentions such peaks.
- **Should a slightly wrong speed clear a part?** The mesh went from 1 to 5 in the last season, whose `rpm` was given as 1,480. The shaft's 24.75 Hz, at 0.2, still fitted, so the recording wasn't dead, and the brief was `steady`.
- **Should a dead earlier recording be a baseline?** Noise alone, and then three seasons with the mesh at 1, give `worse` with growth 331. A first `rpm` given as 1,480 does much the same. A brief doesn't show that the baseline was noise.
- **Are this many false alarms from slip acceptable?** Of 356 drawn, unchanged drives with up to eight bearings, 34 had a brief of `worse` or `possibly_worse`, often with a growth of 20 to 180. In most, a bearing's peak had moved onto or off a silent shaft's or gear's frequency. Some of those may be bug 2.
- **Should an `unknown` brief say what's unknown?** Another 254 of those 356 were `unknown`. So is a sound three-stage drive (23:97, 19:83, 21:104) recorded for 30 seconds, only because shaft 3 is too slow.
- **Should a past spike lead the brief?** The shaft at 0.2, 0.2, 0.2, 2, 0.2 and 0.2, with a mesh that triples in the last season, gives `look_at` "shaft 0". The mesh only shows in `counts`.
- **Should a later rise show after a repair, without `from`?** A mesh at 5, 5, 5, 1, 2 and 4 is `steady`.
- **Should a small comparison wait for the largest?** Behind one, a comparison of two recordings took 37 s. Behind two, it was `busy` after a minute, though README.md only says that it waits.

### Also tried, with nothing else found
- 3,500 drawn drives of one to three stages, with bearings, slip, drift, swings and mixed lengths, speeds and tolerances. Every brief agreed with its full comparison, bearings changed no other verdict, and no check missed a vibrating part or named a sound one alone.
- 3,000 drawn series at the limits of teeth, speed, rate, tolerance and amplitude, with knocks, steps and ramps. None gave a panic or a number that wasn't finite.
- Checks of 4,194,304 samples with 12 stages and 50 bearings took 2.5 s at most. A brief of 5,000 two-second recordings of such a train took 39 s and 1.2 GB, and rechecks took under 10 ms meanwhile.
- Six kills and shutdowns during four callers' uploads lost or changed none of 189 acknowledged recordings. Eight callers raced for one `taken`, and one won. An upload that was cut short wasn't saved. Replacing and removing a gearbox didn't change a running brief.
- No token, an empty one, odd values of `brief`, repeated and misspelled fields, and times with offsets, leap seconds and far years.

## 2027-01-08, second review, of db50810: three more bugs
The code is the same as in the review above, whose bugs are still open. These were seen in the built server too, with the same train, seasons and noise unless it says otherwise. Every season also has 24.75 Hz, the motor's speed, at 0.2, except where that's what changes.

### 4. A sensor that drops out during a recording clears a mesh that has tripled
- **Input:** The mesh is 1 in five seasons, and 3 in the last. In that one, the sensor picks up the gearbox for four seconds, and the other 26 are just its noise.
- **Right:** The mesh isn't `steady`, so neither is the brief. Rule 11 says that a sensor that isn't picking up the gearbox never clears a part, and rules 4 and 9 rule it out too. The recording does show the growth: sent alone, its first four seconds give the mesh 3.001, and a brief of `possibly_worse` with growth 3.
- **Got:** All five parts and the brief are `steady`, in ten tries of ten. A check of that recording gives the mesh 0.02, with no warning.
- **Other ways in:** The brief is also `steady` if the rest is exact zeros, as a logger might pad it, or if only the last four seconds are live. With ten live seconds, the mesh is still `steady`, and a check gives it 0.66, but the gears make the brief `unknown`.
- **The other way round:** If the first season has only ten live seconds, an unchanged gearbox is `possibly_worse`, with growth 4.65.

### 5. A shaft's own peak grows 12 times and it's `steady`, because a hum once fitted that frequency
- **Input:** Every season has a mains hum at 50 Hz and 1. The first three run at 1,497 rpm and the last three at 1,485, each given correctly, and the train's peaks move with that. Twice the motor's speed is silent in the first three, and then 0.1, 0.4 and 1.2.
- **Right:** Shaft 0 isn't `steady`, by rule 4. Its peak was never hidden in another's: it's absent, and then stands alone at 49.5 Hz. A check of the last season names shaft 0 alone by it, and lists the hum beside it as `unexplained`, at the place and size that it always had.
- **Got:** All five parts and the brief are `steady`. If all six run at 1,485 rpm, the shaft is `worse`.
- **One such season is enough:** With only the first at 1,497 rpm, a peak of 0.1, 0.1, 0.16, 0.18, 0.2 and 0.23 is `steady`. It's 2.3 times what the shaft had to itself in the second season (rule 9). With all six at 1,485 rpm, it's `worse`.
- **A described bearing does it too, at a main frequency:** Bearing "out" is on shaft 1, with outer 4.2, inner 5.8 and roller 3.1. Its peak is always 0.5, at 24.75 Hz in the first three seasons and 24.3 Hz in the rest. The shaft's 24.75 Hz is silent, and then 0.1, 0.3 and 0.6. Shaft 0 is `steady`, and the brief sends me to the unchanged "bearing out" alone, with growth 167. Yet a check of the first season calls shaft 0 `ambiguous`, and NOTES.md says that a main frequency's peak has only held if it was its part's alone. Rule 13 pulls the other way here.

### 6. A motor that's 0.05% slow makes a sound pinion `worse`, beside a wheel that hasn't changed
This is like bug 2, but takes no bearing and no hum, which are all that README.md warns of. Every peak is the train's own.
- **Input:** In every season, the driven gear has six sidebands on each side of the mesh, at 0.3. In the last three, the motor runs evenly 0.05% slow, and `rpm` is still 1,485.
- **Right:** No part is `worse` or `possibly_worse`, by rule 8. No peak has grown, and the pinion has no vibration at all.
- **Got:** "stage 1 driver gear" is `worse`, with amplitude 0.3 and baseline 0.003, by the wheel's fourth lower sideband. The brief is `worse`, with growth 102 and `look_at` "stage 1 driver gear or stage 1 driven gear". If the motor isn't slow, all five parts are `steady`.
- **How often:** 160 of 1,222 drawn, unchanged drives were `worse`. Each had one or two stages, no bearings, one gear with 3 to 10 sidebands a side, and two seasons at even speeds within the tolerance.

### For the owner to decide
These follow the documents, or lie in a gap that they name, but could put a wrong line on the work list.
- **Should a mesh that vanishes or collapses be `steady`?** At 1,497 rpm, a last season with nothing but noise and the usual 50 Hz hum gave a `steady` brief, since the hum fits twice the motor's speed. So did a loose sensor that passed on a hundredth of a mesh that had tripled.
- **Should mains hum be able to condemn a shaft?** An unchanged 50 Hz at 0.3 made shaft 0 `worse`, with growth 110, when the speed went from 1,485 to 1,497 rpm. A lightly loaded four-pole motor runs at about that.
- **Should a wheel be `steady` while its far sidebands grow?** Its third to sixth went from 0.05 to 0.5, and its first two held. The wheel was `steady` and the sound pinion `worse`, though `look_at` named both.
- **Should lowering the sample rate clear a harmonic that was growing?** Twice the mesh's frequency was 1, 3 and 9 at 4,096 samples a second, and then three seasons at 2,048 couldn't hear it. The mesh was `steady`. It's bug 1 the other way round, but NOTES.md lets it off.
- **Is a sudden step in speed, within the tolerance, covered by rules 3 and 8?** README.md speaks only of drifts and smooth swings. Instant steps made a sound part `worse` in five drawn drives, and named one alone in a sixth. With one stage, 36 steps that took half a second or more raised no alarm.

### Also tried, with nothing else found
- 1,488 drawn worm, idler, step-up, twin-stage and plain drives, at 300 to 5,000 rpm, up to 44,100 samples a second and tolerances of up to 10%, with drifts, swings and steps. No vibrating part was missed, and no lone peak's amplitude was off by a fifth. One part that had doubled was `steady`, inside a louder peak, as README.md warns.
- 2,436 drawn drives with a broken tooth, half of them with bearings. The gear was always named, never `steady` once it had doubled, and always in `look_at` if that brief was `worse`. No check named a sound part alone.
- Trains of knocks with over 100,000 peaks, in the largest recording, at tolerances of 0 to 100%. The slowest check took 4.7 s.
- The data folder's files cut short, changed by one bit or deleted, all but the reserves of room. The server refused to start, said `storage` or still had all 30 recordings, and never gave other findings. Writes that began to fail lost nothing that had been acknowledged. The folder worked through a link, and a second server on it was refused.
- Twelve comparisons at once on one, two and four cores, while their recordings were removed and replaced. Each gave the answer that it gave alone, and small checks took under 60 ms meanwhile.
- Times in fractions of a second, names that begin with another's, pipelined and half-closed calls, a refused line followed by 16 MB of samples, and samples that were clipped, offset, tiny or huge, or had some missing.
