# Racing yacht autopilot

This program lets you compare a yacht autopilot's steering settings under identical weather. It's a TCP server that simulates a boat and her pilot. You give it the boat's speeds, the wind and the waves, and sail a trial. It then sails that trial again with other settings, and tells you which did best.

Each connection has its own boat, which lasts until it closes. Time passes only when you send `RUN`, so the same sentences always get the same answers. There's no sign-in, and nothing is saved.

## Comparing settings

Build the server, and start it:

    stet build
    tmp/main --listen 127.0.0.1:10110

This example asks how quickly the pilot should follow the wind. It sails for ten minutes at 42 degrees to a northerly, in waves and through a shift of 10 degrees. Then it replays that trial with the wind smoothed over 120 seconds, and over 8. Run it in another terminal:

    demo/send.py 127.0.0.1:10110 <<END
    POLAR,12,40,6.6,60,7.6,90,8.2,120,8.3,150,7.1,180,6.0
    WIND,0,12
    SHIFT,240,60,0,-10
    WAVE,1.5,6,0
    START,318
    ANGLE,42
    RUN,600
    SWEEP,MOST,vmg,WIND_DAMPING,120,8
    END

It prints the state that the trial ended in, a result for each replay, and their ranking:

    STATE,time=600.0,mode=WIND,target=42.0,alarm=NONE,heading=307.5,speed=6.56,rudder=-3.6,tack=STARBOARD,wind_angle=42.5,wind_from=350.0,wind_speed=12.0,pilot_wind_from=350.0,pilot_wind_speed=12.0,mast_height=18.0,wave_period=5.0
    RESULT,number=1,wind_damping=120,mishaps=0,seconds=600.0,distance=1912.7,to_windward=1458.8,vmg=4.726,course_error=3.83,rudder_travel=18.7,rudder_rms=3.59,battery_wh=1.359,tacks=0,gybes=0,accidental_gybes=0,missed_tacks=0
    RESULT,number=2,wind_damping=8,mishaps=0,seconds=600.0,distance=2022.1,to_windward=1507.2,vmg=4.883,course_error=2.47,rudder_travel=16.0,rudder_rms=3.66,battery_wh=1.356,tacks=0,gybes=0,accidental_gybes=0,missed_tacks=0
    RANKING,2,1

The second replay wins, since its `vmg`, or mean speed toward the wind, is 4.883 knots against 4.726.

demo/send.py adds the checksums and hides each `OK`, and you can also type commands at it. For a longer tour, which includes a gybe and a sensor that fails, give it demo/compare.txt.

## How the pilot steers

The pilot is in one of three modes. In `STANDBY` it leaves the rudder free. In `COMPASS` its target is a heading, and in `WIND` its target is an angle to the true wind. It learns the rhythm of the waves, so that it needn't steer against each one.

It works out the true wind from its instruments, and keeps two estimates of it:
- The **damped wind** is the one that it steers by, and that `STATE` shows. It lags the real wind by `WIND_DAMPING` seconds, which smooths out the gusts.
- The **quick wind** lags by under a second, whatever the settings. The pilot uses it to notice a gybe or a stalled tack. The two differ while the wind is changing.

There are two ways to bring the wind onto the boat's other side, which swings the boom across. A **tack** turns her bow through the wind, and a **gybe** turns her stern through it. So a target on the other side lies either past the bow or past the stern, which the pilot judges by the quick wind and the boom.

A gybe is the dangerous one, so the pilot holds an order that would make one until you send `CONFIRM`. That gives it **permission to gybe**, once, on the way to that course. Without permission, it aims no more than 170 degrees off the wind, even if that cuts its course short. A gybe that happens without permission is counted as an accident.

## The protocol

A sentence is a line framed as in NMEA 0183: `$PYAP,`, the command and its fields, `*`, and two hexadecimal digits that are the XOR of the bytes between `$` and `*`. So `$PYAP,STANDBY*63` is answered with `$PYAP,OK*30`. A line may have up to 4,096 bytes.

Speeds are in knots, distances in metres, and times in seconds, to a tenth, from the start of the trial. Bearings run from 0 to 360 degrees. Wind angles, turns and the rudder are positive to starboard.

| To set up | |
|-|-|
| `POLAR,wind,angle,speed,…` | Adds or replaces the row of boat speeds (of up to 60 knots) for one wind speed. The angles rise, from 0 to 180. Up to 100 rows. |
| `WIND,from,speed` | Sets the base wind, of up to 100 knots. |
| `GUST,start,length,extra_speed,veer` | Adds a gust, which peaks halfway through. A negative speed makes a lull, and a positive veer is clockwise. |
| `SHIFT,start,length,extra_speed,veer` | Adds a change that builds and then stays. Up to 1,000 gusts and shifts together. |
| `WAVE,height,period,from` | Adds a train of waves, up to 30 high and of 2 to 30 seconds, that isn't steep enough to break. Up to 32. |
| `DROPOUT,start,length` | Adds a period in which the wind sensor sends nothing. Up to 1,000. |
| `CLEAR` | Removes the wind, gusts, shifts, waves and dropouts. |
| `SET,name,value` | Changes one of the settings below. |

| To sail | |
|-|-|
| `START,heading` | Begins a trial at time 0, with the boat up to speed and a new pilot in standby. The tables and settings are kept. |
| `RUN,seconds[,interval]` | Lets up to an hour pass, and sends a `STATE` after each interval and at the end. |
| `STATUS`, `REPORT` | Send a `STATE`, or a `REPORT`. |
| `SWEEP,way,figure,name,value,…` | Replays the trial with other settings, and ranks the results. See [Sweeps](#sweeps). |
| `MARK` | Sets the report's totals to zero. |
| `AUTO`, `HEADING,bearing` | Steer by compass: the present heading, or another by the shorter way. |
| `VANE`, `ANGLE,angle` | Steer by the true wind: the present angle, or another by the shorter way. |
| `TURN,degrees` | Turns by up to 180 either way, on top of any turn that's under way. |
| `TACK`, `GYBE` | Go to the same wind angle on the other side, by the bow or by the stern. |
| `CONFIRM,number` | Carries out the order that's held under that number. |
| `STANDBY` | Releases the rudder, and drops any held order. It's never refused. |

| Setting | Default | Range | Meaning |
|-|-|-|-|
| `GAIN` | 1 | 0.1 to 10 | Degrees of rudder for each degree off course, at 6 knots |
| `COUNTER_RUDDER` | 1.5 | 0 to 10 | Degrees of rudder against each degree a second of turn, at 6 knots |
| `TRIM_TIME` | 20 | 2 to 600 | Seconds in which a small, lasting error doubles its rudder |
| `DEADBAND` | 0.2 | 0 to 10 | Degrees that the rudder may be out before it's moved |
| `RUDDER_LIMIT` | 25 | 5 to 30 | Degrees |
| `TURN_RATE` | 8 | 1 to 20 | Degrees a second, roughly |
| `WIND_DAMPING` | 8 | 0 to 600 | Seconds by which the damped wind lags the real one |
| `WAVE_FILTER` | `ON` | `ON`, `OFF` | Whether the pilot steers with what it has learned of the waves |
| `WIND_RESUME` | `OFF` | `ON`, `OFF` | Whether the pilot goes back to its wind angle when the wind returns |

Every answer ends with one of these:
- `OK`.
- `HELD,number,GYBE` or `HELD,number,NO_WIND`. The order would turn the stern through the wind, or the pilot has no wind to tell by. With the wind, `GYBE` is always held, and so is an `ANGLE`, or a `TURN` in `WIND` mode, whose target lies past the stern from the side that she's on. `TACK` is never held. The pilot carries on as before, unless you send `CONFIRM` before 30 simulated seconds have passed.
- `ERROR,reason`, and nothing has changed. The reason is `BAD_CHECKSUM`, `TOO_LONG`, `UNKNOWN_COMMAND`, `BAD_FIELD`, `TABLE_FULL`, `NO_POLAR`, `NOT_STARTED`, `NO_WIND`, `NOTHING_TO_CONFIRM`, `CANNOT_REPLAY` or `SERVER_FULL`.

Before that may come these, whose fields are `name=value`. A value that isn't known is empty.
- `STATE` has the `time`, the pilot's `mode` (`STANDBY`, `COMPASS` or `WIND`), `target` and `alarm`, and the real `heading`, `speed`, `rudder`, `tack`, `wind_angle`, `wind_from` and `wind_speed`. Then comes what the pilot has worked out: `pilot_wind_from`, `pilot_wind_speed`, the `mast_height` that explains its sensor's swing, and the `wave_period` as the boat meets it.
- `REPORT` has totals since `START` or `MARK`: `seconds`, `distance`, `to_windward` and its mean speed `vmg` (both negative away from the wind), `course_error` and `rudder_rms` (root mean squares), `rudder_travel` in degrees, `battery_wh`, `tacks`, `gybes`, `accidental_gybes` and `missed_tacks`, which are those that the pilot gave up. A tack counts once, when she has passed head to wind and her real wind angle is first over 20 degrees on the new side. Falling back before that counts nothing. The error and the rudder's figures leave out time in standby. `course_error` is taken from the gap that a `STATE` would show at the end of each step of 0.1 seconds: between `target` and the real `wind_angle` in `WIND` mode, or the real `heading` in `COMPASS` mode, by the shorter way. It counts in turns and under `GYBE_RISK` too.
- `ALARM` has the `time` and the `alarm`, whenever that changes. `NO_WIND` means that the sensor has been silent for over 2 seconds, or the wind is under a knot, and an engaged pilot is on a compass heading. `GYBE_RISK` means that the pilot is staying above its course, at 170 degrees off the wind, or is turning past its course to finish a confirmed gybe. `MISSED_TACK` means that the pilot has given up a tack. `NONE` clears any of them.

## Sweeps

`SWEEP,way,figure,name,value,…` replays the present trial, from its `START` until now, for each combination of values. `way` is `MOST` or `LEAST`, and `figure` is any field of `REPORT`. Then come one or more settings, each with one or more values, as `SET` takes them. Combinations are numbered from 1, with the last setting changing fastest. So `SWEEP,MOST,vmg,WIND_DAMPING,120,8,0,WAVE_FILTER,ON,OFF` has six, and the second is a damping of 120 with the filter off.

A replay begins with the settings that your `START` had, apart from the swept ones, which keep their swept values throughout. It repeats each steering order, `CONFIRM`, `STANDBY`, `MARK` and `SET` that didn't get an `ERROR`, in order and at its simulated time. The pilot judges each order afresh, so it may obey, hold or refuse it differently. Your `CONFIRM` acts only if the replay is then holding the order that you confirmed, for the same reason, whatever its number.

- Each `RESULT` is sent as soon as it's ready. It has the `number`, the swept settings with their values as you wrote them, `mishaps`, and every field of that replay's `REPORT`.
- `mishaps` covers the whole replay, whatever `MARK` did. It adds up missed tacks, accidental gybes, and steering orders that were carried out in the replay or in your trial, but not in both.
- `RANKING` has all the numbers, best first. Fewer mishaps come first. Next the figure decides, as it's shown and with its sign, and an empty one comes last. Then the lower number wins.

A sweep changes nothing, sends no `STATE` or `ALARM`, doesn't keep other clients waiting, and stops if you hang up. The longest takes some seconds, or about two minutes with every table full. It's refused for the first of these that applies:
- `BAD_FIELD`: an unknown way, figure or setting, a value that `SET` would refuse, no setting, a setting that's named twice or has no value, or over 100 combinations. A value may repeat.
- `NOT_STARTED`.
- `CANNOT_REPLAY`: since `START`, over 7,200 seconds have passed, there have been over 1,000 sentences to repeat, or a `POLAR`, `WIND`, `GUST`, `SHIFT`, `WAVE`, `DROPOUT` or `CLEAR` has been accepted. The trial sails on, and `START` begins afresh.

## Tacks and gybes

In `WIND` mode, a tack or a confirmed gybe goes the way round that you ordered, whatever the settings. The permission lasts while the target is still past the stern, however the wind moves. One gybe uses it up, and an obeyed order, `STANDBY` or a missed tack ends it.

By compass, which includes a dropout, the permission also ends once she's on her heading, unless the pilot can see that the heading is still past the stern.

## Missed tacks

A tack is missed once all of this has been true for 60 seconds on end, whichever order or shift brought it about:
- The pilot is engaged, and has the wind.
- By the quick wind, the boat is within 45 degrees of the wind.
- Reaching its course would take the bow through the wind, from the side that she's on. In `WIND` mode, a target that's past the bow always counts, wherever the damped wind puts it.

The minute runs on through any order that leaves the course across the wind. It starts afresh after `STANDBY`, when the wind returns, and whenever the boom swings.

When the minute is up, the pilot gives up that course, and bears away to 60 degrees off the wind on that side. It keeps its mode, so the target becomes 60 or -60, or the heading that's then 60 degrees off `pilot_wind_from`. It drops any held order and any permission to gybe, and doesn't try again by itself.

`MISSED_TACK` lasts until a steering order is obeyed or confirmed, or until `STANDBY` or `START`. `NO_WIND` and `GYBE_RISK` are shown in its place while they last.

## When the wind returns

A pilot that loses the wind, in a dropout or a calm, holds a compass heading. When the wind returns, `NO_WIND` clears, and with `WIND_RESUME` off the pilot stays on that heading. With it on, one that was in `WIND` mode goes back to it in the step in which it has the wind again, however long that took. Its `target` is the one that it had, and it turns to that by the way round that's nearest to the turn that she has left. So she finishes a tack or a gybe that's under way. With no turn left, that's the shorter way.

- `STANDBY`, or a steering order that's obeyed or confirmed in the meantime, cancels this. An order that's refused, or held and never confirmed, doesn't.
- What counts is the setting in the step in which the wind returns. If it's off then, the angle is forgotten.
- Going back isn't a steering order. It doesn't clear `MISSED_TACK`, and isn't a mishap in a sweep.
- If the way back is a gybe, the pilot stops at 170 degrees off the wind and raises `GYBE_RISK`, unless she's still in a turn that you confirmed as a gybe that way round.

## Limits

### Tacks and gybes
- A `TACK`, `GYBE` or `TURN` while the course is cut short under `GYBE_RISK` can change the wind angle for good, since it starts from the shortened course. In one gust, `GYBE` takes a target of 165 to -158.5. Send `ANGLE` instead, which doesn't change it.
- An accidental gybe just after `TACK` can leave her at 170 degrees under `GYBE_RISK` until she gets another order, though her target is on her own side. Send that target again with `ANGLE`.
- By compass, `TACK` keeps the error of the damped wind. Soon after a shift, with a long damping, it can take her from 68 degrees off the wind to -23, and leave her there with no alarm. Tack in `WIND` mode, where the course catches up with the wind, or give the new `HEADING` yourself.
- A heading doesn't follow a shift that comes after a `TACK`, which can leave it on the side that she's on. A wind angle does follow it.
- By compass, a gust that keeps the wind off her stern until she's on her heading ends the permission to gybe. When the gust passes, the pilot stays at 170 degrees under `GYBE_RISK`. Order and confirm the turn again, or gybe in `WIND` mode.
- She can still gybe by accident, and the report counts that. It can happen:
  - from waves, or from a shift that's sudden or comes in a dropout
  - when an order comes too late to stop a gybe that was confirmed, or that began in standby
  - just after the wind returns, if she was already swinging into it
  - in a dropout, on a heading that's ordered near dead downwind.

### Lying head to wind
- Waves that keep swinging the boom keep restarting a stalled tack's minute, and so do dropouts that come less than a minute apart. She can then lie head to wind for good with no `MISSED_TACK`. Check that `tacks` has counted each tack that you ordered.
- A course that's too close to the wind to sail, but on the side that she's on, isn't a missed tack and raises no alarm. Watch her `speed`.
- After a missed tack, the pilot bears away with the settings that it has, and some are too weak for that. Then you only get the alarm. With the demo's boat in 20 knots, `RUDDER_LIMIT` 5, or `GAIN` 0.1 with `TRIM_TIME` 600, leaves her about 30 degrees off the wind.
- The 60 degrees that she bears away to are measured from the damped wind. If that lags a shift by about 40 degrees or more, the new course can be too close to the wind to sail, or even across it.

### Damping and waves
- A dropout that raises `NO_WIND` throws away the damping, so the damped wind starts again from the first reading after it. To compare dampings, use weather with no dropout of over 2 seconds.
- A damping that's longer than the trial so far isn't applied in full, so 300 and 600 give the same figures for the first five minutes. Sail for as long as the longest damping first, then send `MARK`, and put the gusts and shifts after that.
- The wave filter learns one rhythm, from the boat's pitching. It saves most on a single train of waves, and in a mixed sea it can save little or nothing. It can add a degree or two to `course_error`, and up to about 5 in a boat that sails at over 15 knots. Sweep `WAVE_FILTER` to see what it does in your sea.

### The boat
- She's a plausible 12-metre keelboat, and hasn't been checked against a real one.

## What's proved

Each promise below is proved for every input, and any exceptions follow it. The proofs about steering cover what the pilot decides, and not what the boat then does. They go by the pilot's own two winds, and its own reckoning of the turn that's left.

A proof about a command begins after it has been parsed, except for those about `STANDBY` and `CONFIRM`, which begin with the line. No proof rules out a panic, which would end that client's connection.

### Checksums and standby
- **A line with a bad checksum changes nothing,** and nor does one that's badly framed. Splitting what arrives into lines is only tested.
- **An intact `STANDBY` always disengages the pilot,** with or without fields. The pilot then doesn't drive the rudder until a steering order or a confirmation engages it again. That a free rudder trails is only tested.

### Orders, while the pilot has the wind
- **`GYBE` is always held.** So is an `ANGLE`, or a `TURN` in `WIND` mode, whose target is past the stern. That includes any `ANGLE` from over 105 degrees on one side to over 105 on the other.
- **No order is obeyed by itself if its turn would gybe her,** by the quick wind at that moment. The exception is a tack, where the pilot stops short of any gybe that lies beyond.
- **`TACK` is always obeyed, and sets a course by the bow.** One step's update of the course is proved to keep its way round, whatever the damped wind does. That it keeps it over a whole turn is only tested.
- **A `HEADING` that wouldn't gybe her is always obeyed.**
- **An obeyed `TURN` is added in full to the turn that's under way.** If it's a tack in `WIND` mode, it's added to the target instead, and that's proved only for a target that was within 140 degrees of the wind.

### The permission to gybe
- **Only an intact `CONFIRM` for the held order gives permission.** Reading the number in it is only tested.
- **A held order doesn't outlast its circumstances.** It's dropped when its time is up, the boom swings, the wind is lost or found, or a tack is missed. That its time is 30 seconds is only tested.
- **Without permission, a pilot that has the wind never aims more than 170 degrees off it.** Beyond 175 it always calls for rudder that turns her away, and the boat is given that very rudder order.
- **With the wind, a confirmed `GYBE` always sets a course past the stern, with permission.** In `WIND` mode, the pilot then always aims through the gybe, that way round, while the permission lasts and the target is past the stern.
- **The permission lasts until the gybe is made,** and with the wind, a tack on the way doesn't use it up. In `WIND` mode that holds while the target is past the stern, and by compass until the boom swings or she reaches her heading, if the order was held as a `GYBE`. An obeyed order, standby or a missed tack ends it sooner. So does going back to a wind angle, unless the way back is a gybe the same way round.
- **A gybe uses up the permission.** Without the wind, the pilot tells a gybe by the wind that it lost. One that never had the wind has to guess, so it takes any swing of the boom for a gybe, unless she was turning as in a tack and wasn't ordered the other way. A shift that gybes her as she heads up passes for such a tack.

### Without the wind
- **A stale sensor raises `NO_WIND`, and puts an engaged pilot on the compass.** That holds once dropouts have silenced it for over 2 seconds, and for as long as the silence lasts, whatever is sent. A shorter silence leaves the pilot's winds as they were.
- **A pilot that has no wind, for any reason, raises the alarm and keeps to the heading that it was steering for.** An order can stop the turn where it is, as `AUTO` does, but any other turn has to be confirmed. The pilot changes that heading by itself only as the boom swings, and never while the wind that it lost is forward of the beam.
- **After a gybe, it isn't left aiming to gybe again.** That's proved when the boom swings with the wind that it lost abaft the beam.
- **It still calls for rudder that turns her away from a gybe,** beyond 175 degrees off the wind that it lost, or that a gybe has since shown it. The exception is when the heading that it's steering for lies beyond that too.
- **It remembers the wind angle that it was steering by.** An order that's obeyed or confirmed makes it forget, and so does standby.
- **With `WIND_RESUME` on, the step that brings the wind back makes that angle its target.** The turn to it is within 180 degrees of the one that she has left, and still stops short of a gybe without permission. With the setting off, that step keeps the compass course and forgets the angle. That `SET` and `SWEEP` change the setting is only tested.

### Missed tacks and alarms
- **The pilot gives up a tack in the step that completes 60 seconds on end in it, and in no other.** No steering order or confirmation restarts that count by itself. Losing the wind does, and so does a swing of the boom.
- **It then bears away to 60 degrees off the damped wind,** in the same mode and on the same side, with no held order and no permission to gybe. `MISSED_TACK` is raised in that step, and the count of missed tacks goes up by one.
- **If a `RUN` leaves a different alarm than it found, its answer has an `ALARM` that names the new one.** That each change is sent in order and with its time, those that orders cause too, is only tested.

### Trials and sweeps
- **No answer can depend on the clock, random numbers or another client,** since the code that works out the answers can't reach them.
- **A new trial depends only on its heading, the tables, the weather and the settings.** Only `WIND`, `GUST`, `SHIFT`, `WAVE`, `DROPOUT` and `CLEAR` change the weather.
- **`STATUS`, `REPORT` and `SWEEP` change nothing.**
- **A sweep is refused if the tables or the weather have changed since `START`.**
- **A replay carries out a held order only if you confirmed that order.** It has to be holding the order at that place among your steering orders, and for the same reason. If it has the wind, it then always does carry it out. Keeping the orders themselves is only tested.
- **The ranking has each result once, in the order that [Sweeps](#sweeps) gives.** That's proved of the sort. Working out the mishaps and the figures, and writing the answer, are only tested.

## What's only tested

All that the boat really does is only tested, mostly on generated voyages:
- She goes where the pilot aims, and doesn't gybe unconfirmed, through orders, settings, confirmations, standby, dropouts and gradual shifts. [Limits](#limits) says when she still can.
- A tack is made or missed, in either mode. A confirmed gybe in `WIND` mode is made, and isn't counted as an accident. Those are tested in 8 to 18 knots: in short seas with no damping, in gusts, and after shifts with the longest damping.
- A confirmed gybe is made in an unchanging wind with any tack before it, and a pilot that never had the wind doesn't gybe back.
- Going back to a wind angle doesn't gybe her, wherever the wind returns from, and it finishes a tack or a confirmed gybe that's under way.
- A tack that's stalled by the real wind is given up after a minute and not before, in flat water, and in waves once the pilot has learned its mast. She then gets sailing again without gybing.
- The pilot follows a shift of up to 40 degrees, and doesn't take the waves for one. That's tested in seas of up to 3 metres, winds of 6 to 26 knots and courses from 45 to 150 degrees.
- The rudder doesn't chase the waves, in generated single trains and in one mixed sea. The filter doesn't weave her off course at up to 22 knots.

So are these:
- The pilot works out its two winds and learns the waves. Its wind keeps up with a shift through any run of dropouts that are too short to raise the alarm.
- `NO_WIND` clears when the sensor returns, and is raised in a calm.
- The report's `tacks` and `course_error` are what you'd work out from every step's `STATE`.
- Each result of a sweep is what sailing that replay by hand gives, and a replay with your own settings ends as your trial did. A sweep keeps to its limits, doesn't keep others waiting, and stops when you hang up.
- The server sends the session's answers unchanged, whatever the date, the pauses and the other clients, and after a restart.

The physics, what `STATE` shows, the report's other figures, the parsing of other commands and the connections are only tested too.
