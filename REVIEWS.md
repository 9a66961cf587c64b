# Reviews

## 2027-01-09, of 28ca9e8

Each input is on a new connection to the built server, after the demo's three `POLAR` rows.

### Bugs, worst first

**1. While a gust or a shift moves the wind, `GYBE` can be obeyed with no confirmation.**

    WIND,0,14  GUST,100,10,0,-30  START,190  ANGLE,170  RUN,104  GYBE  RUN,120  REPORT

- Right: `HELD,1,GYBE`, and she carries on. `GYBE` asks for the other side by the stern, which takes a separate confirmation (SPEC.md, and rule 1 in NOTES.md). With the `GYBE` left out, she rides out this gust with `gybes=0`.
- Did: `GYBE` is answered `OK`, and `target` becomes -170. The pilot bears away 17 degrees, the boom swings as the gust dies, and she settles on port with `gybes=1,accidental_gybes=1`.

More often she then never gybes, and there's nothing to confirm. That misleads a sweep:

    WIND,0,14  SHIFT,300,60,0,-35  START,200  ANGLE,160  RUN,360  GYBE  CONFIRM,1  RUN,600
    SWEEP,LEAST,rudder_travel,WIND_DAMPING,8,60

- Right: both replays gybe, or the one that didn't has a mishap.
- Did: `wind_damping=60` has `gybes=0` and `mishaps=0`, and wins (`RANKING,2,1`). By hand with that setting, `GYBE` gets `OK`, `CONFIRM,1` gets `ERROR,NOTHING_TO_CONFIRM`, and she stays on starboard under `GYBE_RISK` to the end.

**2. A confirmed gybe can be abandoned for good, or counted as an accident.**

    WIND,0,14  GUST,100,20,0,-25  START,190  ANGLE,170  RUN,99  GYBE  CONFIRM,1  RUN,600  REPORT

- Right: she gybes to -170, at the latest once the gust has passed, with `gybes=1,accidental_gybes=0`. README.md says that `CONFIRM` carries out the held order, and NOTES.md that a confirmation covers one gybe. No boom has swung, and no other order was given.
- Did: `HELD,1,GYBE` and `OK`, then `GYBE_RISK` at 102.6. Ten minutes later, in a steady wind, she's still on starboard with `target=-170.0`, and `gybes=0`.

Two more inputs, with the same right count:
- `WIND,0,14 GUST,100,10,6,-30 START,195 ANGLE,168 RUN,101 GYBE CONFIRM,1 RUN,60 REPORT` makes the one gybe that was confirmed, but reports `accidental_gybes=1`.
- `WIND,0,6 WAVE,2,6,330 SET,WAVE_FILTER,OFF SET,WIND_DAMPING,0 START,210 ANGLE,150 RUN,105.4 GYBE CONFIRM,1 RUN,600 REPORT` has a steady wind, and ends with `gybes=0`.

**3. In waves, the report can count one tack as three.**

    WIND,0,8  WAVE,1,4,30  START,320  ANGLE,40  RUN,109.8  TACK  RUN,120  REPORT

- Right: `tacks=1`. She was told to tack once, and went from 40 to -40 without a miss.
- Did: `tacks=3`. Head to wind, a wave put her 0.1 degrees back on starboard at 117.1, for a second. That happened in 38 of 1,500 single tacks in waves of up to 2 metres, with the default settings.

### Known gaps that could hurt, for the owner to decide

README.md or NOTES.md names each of these.
- **`WIND_RESUME` can turn a tack into a dead run** (the first open question). After `WIND,0,12 SET,WIND_RESUME,ON DROPOUT,30,3 START,240 ANGLE,120 RUN,30 TACK RUN,600`, she has never tacked, and runs at 170 under `GYBE_RISK`. A sweep gives that `mishaps=0`, with a `course_error` of 69.96 against 25.25 with the setting off, so it still measures the dropout.
- **It can turn a confirmed gybe into a tack** (the second). With the same weather and setting, `START,315 ANGLE,45 RUN,30 GYBE CONFIRM,1 RUN,600` has `tacks=1,gybes=0`.
- **Repeated dropouts hide a stalled tack.** Take `WIND,0,12 SET,TURN_RATE,2 SET,WIND_RESUME,ON`, a 3-second `DROPOUT` every 50 seconds from 150 to 650, and `START,318 ANGLE,42 RUN,100 TACK RUN,590`. She ends in irons at 0.69 knots, with `alarm=NONE` and `missed_tacks=0`.
- **A course that's too close to sail raises no alarm.** `WIND,0,14 START,315 ANGLE,10 RUN,600` ends at 0.33 knots, with full rudder and `alarm=NONE`.
- **A weak helm stays in irons after a missed tack.** `WIND,0,20 SET,RUDDER_LIMIT,5 START,315 ANGLE,45 RUN,60 TACK RUN,600` ends 28 degrees off the wind, under `MISSED_TACK`.
- **A shift in a dropout gybes her.** `WIND,0,12 DROPOUT,20,200 SHIFT,40,60,0,35 START,210 ANGLE,150 RUN,300` has `accidental_gybes=1`.
- **`STANDBY` waits behind a sweep.** With every table full, that was 80 real seconds. No simulated time passed.

### Also tried, with no bug found

- Every one-byte change to a sentence, lines around 4,096 bytes, and huge, tiny and oddly spelled numbers.
- Sweeps after closing the sending side, hanging up in one, a second client during the largest, and the limit of 1,000 sentences.
- 6,000 random voyages with no confirmation, in a steady wind and flat water, with dropouts, odd settings and boats up to 3.5 times as fast. None gybed.
- 1,500 voyages with `WIND_RESUME` on, checking at every step the mode, the target on going back and the alarms, and at the end that a sweep repeats the `REPORT`.
- 1,500 sessions with extreme tables, winds and waves. None panicked or sent a figure that isn't a number.

Two small things: a `CONFIRM` after exactly 30.0 seconds is refused, and `SET` takes `gain` in lower case, but not `wave_filter` or `wind_resume`.
