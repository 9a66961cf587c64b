# Reviews

## 2027-01-09, of 28ca9e8

Each input is on a new connection to the built server, after the demo's three `POLAR` rows.

### Bugs, worst first

**1. While a gust or a shift moves the wind, `GYBE` can be obeyed with no confirmation.**

    WIND,0,14  GUST,100,10,0,-30  START,190  ANGLE,170  RUN,104  GYBE  RUN,120  REPORT

- Right: `HELD,1,GYBE`, and she carries on. `GYBE` asks for the other side by the stern, which takes a separate confirmation (SPEC.md, and rule 1 in NOTES.md). With the `GYBE` left out, she rides out this gust with `gybes=0`.
- Did: `GYBE` is answered `OK`, and `target` becomes -170. The pilot bears away 17 degrees, the boom swings as the gust dies, and she settles on port with `gybes=1,accidental_gybes=1`.

More often she then never gybes, and there's nothing to confirm. That misleads a sweep:

    WIND,0,14  SHIFT,300,60,0,-35  START,200  ANGLE,160  RUN,360  GYBE  CONFIRM,1  RUN,600
    SWEEP,LEAST,rudder_travel,WIND_DAMPING,8,60

- Right: both replays gybe, or the one that didn't has a mishap.
- Did: `wind_damping=60` has `gybes=0` and `mishaps=0`, and wins (`RANKING,2,1`). By hand with that setting, `GYBE` gets `OK`, `CONFIRM,1` gets `ERROR,NOTHING_TO_CONFIRM`, and she stays on starboard under `GYBE_RISK` to the end.

**2. A confirmed gybe can be abandoned for good, or counted as an accident.**

    WIND,0,14  GUST,100,20,0,-25  START,190  ANGLE,170  RUN,99  GYBE  CONFIRM,1  RUN,600  REPORT

- Right: she gybes to -170, at the latest once the gust has passed, with `gybes=1,accidental_gybes=0`. README.md says that `CONFIRM` carries out the held order, and NOTES.md that a confirmation covers one gybe. No boom has swung, and no other order was given.
- Did: `HELD,1,GYBE` and `OK`, then `GYBE_RISK` at 102.6. Ten minutes later, in a steady wind, she's still on starboard with `target=-170.0`, and `gybes=0`.

Two more inputs, with the same right count:
- `WIND,0,14 GUST,100,10,6,-30 START,195 ANGLE,168 RUN,101 GYBE CONFIRM,1 RUN,60 REPORT` makes the one gybe that was confirmed, but reports `accidental_gybes=1`.
- `WIND,0,6 WAVE,2,6,330 SET,WAVE_FILTER,OFF SET,WIND_DAMPING,0 START,210 ANGLE,150 RUN,105.4 GYBE CONFIRM,1 RUN,600 REPORT` has a steady wind, and ends with `gybes=0`.

**3. In waves, the report can count one tack as three.**

    WIND,0,8  WAVE,1,4,30  START,320  ANGLE,40  RUN,109.8  TACK  RUN,120  REPORT

- Right: `tacks=1`. She was told to tack once, and went from 40 to -40 without a miss.
- Did: `tacks=3`. Head to wind, a wave put her 0.1 degrees back on starboard at 117.1, for a second. That happened in 38 of 1,500 single tacks in waves of up to 2 metres, with the default settings.

### Known gaps that could hurt, for the owner to decide

README.md or NOTES.md names each of these.
- **`WIND_RESUME` can turn a tack into a dead run** (the first open question). After `WIND,0,12 SET,WIND_RESUME,ON DROPOUT,30,3 START,240 ANGLE,120 RUN,30 TACK RUN,600`, she has never tacked, and runs at 170 under `GYBE_RISK`. A sweep gives that `mishaps=0`, with a `course_error` of 69.96 against 25.25 with the setting off, so it still measures the dropout.
- **It can turn a confirmed gybe into a tack** (the second). With the same weather and setting, `START,315 ANGLE,45 RUN,30 GYBE CONFIRM,1 RUN,600` has `tacks=1,gybes=0`.
- **Repeated dropouts hide a stalled tack.** Take `WIND,0,12 SET,TURN_RATE,2 SET,WIND_RESUME,ON`, a 3-second `DROPOUT` every 50 seconds from 150 to 650, and `START,318 ANGLE,42 RUN,100 TACK RUN,590`. She ends in irons at 0.69 knots, with `alarm=NONE` and `missed_tacks=0`.
- **A course that's too close to sail raises no alarm.** `WIND,0,14 START,315 ANGLE,10 RUN,600` ends at 0.33 knots, with full rudder and `alarm=NONE`.
- **A weak helm stays in irons after a missed tack.** `WIND,0,20 SET,RUDDER_LIMIT,5 START,315 ANGLE,45 RUN,60 TACK RUN,600` ends 28 degrees off the wind, under `MISSED_TACK`.
- **A shift in a dropout gybes her.** `WIND,0,12 DROPOUT,20,200 SHIFT,40,60,0,35 START,210 ANGLE,150 RUN,300` has `accidental_gybes=1`.
- **`STANDBY` waits behind a sweep.** With every table full, that was 80 real seconds. No simulated time passed.

### Also tried, with no bug found

- Every one-byte change to a sentence, lines around 4,096 bytes, and huge, tiny and oddly spelled numbers.
- Sweeps after closing the sending side, hanging up in one, a second client during the largest, and the limit of 1,000 sentences.
- 6,000 random voyages with no confirmation, in a steady wind and flat water, with dropouts, odd settings and boats up to 3.5 times as fast. None gybed.
- 1,500 voyages with `WIND_RESUME` on, checking at every step the mode, the target on going back and the alarms, and at the end that a sweep repeats the `REPORT`.
- 1,500 sessions with extreme tables, winds and waves. None panicked or sent a figure that isn't a number.

Two small things: a `CONFIRM` after exactly 30.0 seconds is refused, and `SET` takes `gain` in lower case, but not `wave_filter` or `wind_resume`.

## 2027-01-09, a second review, of 85ce301

The code is as it was for the first review, whose bugs still stand. Inputs are given in the same way. "Undamped" means `SET,WIND_DAMPING,0 SET,WAVE_FILTER,OFF` before the `START`, which is one of the six combinations in the demo's sweep.

### Bugs, worst first

**4. With the wave filter off and little damping, a stalled tack can go on for good with no alarm.**

    WIND,0,10  WAVE,1,3,0  (undamped)  START,270  ANGLE,90  RUN,105  TACK  RUN,600  REPORT

- Right: `MISSED_TACK` at about 185, a course of 60, and `missed_tacks=1`. From 124.7 on, every step has her on starboard within 45 degrees of the wind, with `target=-90.0`. The pilot has the wind and has learned its mast. That's rule 7 in NOTES.md, which also says that `WIND_DAMPING` can't hide a missed tack.
- Did: no `ALARM` after the `TACK`. Ten minutes later she's in irons at 0.53 knots, with `alarm=NONE` and `missed_tacks=0`. A sweep gives that replay `mishaps=0`.

It takes short seas or light air. Of 2,044 undamped tacks in 2 to 14 knots and waves of up to 2 metres, half of them at a low `TURN_RATE`, 349 stalled for over 90 seconds with no `MISSED_TACK`. It also happens with a damping of 1 to 4, in 6 knots or less.

**5. With those settings, `TACK` can turn her away from the wind, and leave her on a dead run.**

    WIND,0,12  WAVE,1,3,0  (undamped)  START,240  ANGLE,120  RUN,129  TACK  RUN,600  REPORT
    SWEEP,LEAST,vmg,WIND_DAMPING,0,8,WAVE_FILTER,ON,OFF

- Right: she goes by the bow to -120, as README.md says and as the other three replays do, or else misses the tack and says so. The wind is steady, with no dropout.
- Did: `OK`, and then she ends on starboard at 171 degrees under `GYBE_RISK`, with `tacks=0` and `missed_tacks=0`. That replay has `mishaps=0`, and wins the sweep (`RANKING,2,1,3,4`) because it never tacked.

That happened in 82 of the same 2,044 tacks. In another 100, `TACK` was answered `HELD,1,GYBE`, even from close-hauled: `WIND,0,8 WAVE,1,3,345 (undamped) START,315 ANGLE,45 RUN,123 TACK`.

**6. `GYBE`, `TACK` or `TURN` in a passing gust changes my wind angle for good.**

    WIND,0,14  GUST,100,30,0,25  SET,WIND_DAMPING,120  START,195  ANGLE,165  RUN,115  GYBE  CONFIRM,1  RUN,600

- Right: `target=-165.0`, "the same wind angle on the other side", as it is if the `GYBE` comes after the gust. `GYBE_RISK` is up at 115, and NOTES.md has the pilot go back to its course when the wind allows. The real angle is then 173.9, so that isn't what it mirrored either.
- Did: `target=-146.9`, and ten minutes later she still sails that, with `alarm=NONE`. A sweep of `WIND_DAMPING` then compares different courses, all with `mishaps=0`.

With `TURN,-2` in place of the gybe, which asks her to bear away, the target goes the other way, from 165 to 148.9. With default settings, a `GYBE` at 112 gives -158.5.

**7. If she gybes just after a `TACK`, the pilot stays on a dead run, though its course is on her own side.**

    WIND,0,14  START,210  ANGLE,150  RUN,60  ANGLE,-110  CONFIRM,1  RUN,5  TACK  RUN,600

- Right: the `TACK` comes too late to stop the gybe, which README.md allows. She's then on port with `target=-110.0`, so she heads up 60 degrees to it. NOTES.md keeps `GYBE_RISK` for a course that's on the old side.
- Did: ten minutes later, with default settings in a steady wind and flat water, she's at -170 under `GYBE_RISK`. Sending `ANGLE,-110`, the target that she already has, is answered `OK` and takes her there.

A shift does it too: `WIND,0,10 SHIFT,80,5,0,40 START,200 ANGLE,160 RUN,82 TACK RUN,600` ends at -170.1, with `target=-160.0`.

### More gaps that could hurt, for the owner to decide

README.md or NOTES.md names the first two, and neither names the rest.
- **Calling off a gybe too late leaves her on a dead run.** `WIND,0,14 START,210 ANGLE,150 RUN,60 GYBE CONFIRM,1 RUN,5 ANGLE,150 RUN,600` is answered `OK`, counts an accidental gybe, and ends at -170 under `GYBE_RISK`.
- **Waves that swing the boom put off `MISSED_TACK`.** In `WIND,0,10 WAVE,1.8,6.2,38 SET,TURN_RATE,2 START,318 AUTO RUN,100 TACK RUN,600` it comes after 90 seconds, and the tack that she never made counts as `tacks=4` (bug 3).
- **A dropout of 3 seconds throws away the damping.** In `WIND,0,14 GUST,700,30,0,20 DROPOUT,710,3 SET,WIND_RESUME,ON SET,WIND_DAMPING,600 START,318 ANGLE,42 RUN,735`, `pilot_wind_from` jumps from 0.1 to 19.8. She luffs 18 degrees, and slows from 6.8 knots to 4.1. So the report can still measure the dropout, and not the setting.
- **A damping that's longer than the trial so far isn't applied in full.** After `WIND,0,14 SHIFT,60,30,0,20 START,318 ANGLE,42 RUN,300`, a sweep gives `WIND_DAMPING` 300 and 600 the very same figures.
- **By compass, `TACK` mirrors the damped wind, and keeps the error.** `WIND,0,14 SHIFT,300,30,0,25 SET,WIND_DAMPING,120 START,318 AUTO RUN,330 TACK RUN,600` goes from 68 degrees off the wind to -23, and stays there at 1 knot with `alarm=NONE`.

### Also tried, with no bug found

- The wave filter on against off, in 4,000 single trains from any side. It added at most 2 degrees to `course_error`, as README.md says, and caused no mishap.
- 20,000 voyages of up to three orders, with gusts, shifts, calms and dropouts. None had more deliberate gybes than confirmations, or ended far off a course that she could sail with no `GYBE_RISK`.
- A calm in waves, both from the start and as the wind dies.
- 100 `POLAR` rows of nearly 4,096 bytes with every other table full, and a sweep of that.
- Three sweeps and 12,000 more sentences from a client that has closed its sending side, and new clients during 16 sweeps at once.
- A silent client, a slow reader, one that never reads, and one that stops in mid-line, each for 75 seconds. The hour's limit on silence wasn't tried.
- Floods of seven kinds of line. A flood of `STATUS` kept a new client waiting for 5 seconds, which matches the server library's queue, and didn't delay one that was already connected.

One small thing: a last sentence with no line ending gets no answer when the client closes its sending side.
