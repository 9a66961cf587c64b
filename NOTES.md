# Notes

## Rules that must always hold
1. The pilot never turns my stern through the wind unless I've confirmed that turn in a separate sentence, not even to give up a tack. `GYBE` is never obeyed by itself.
2. If the wind sensor goes stale, the pilot holds a compass heading and raises an alarm.
3. A sentence with a bad checksum changes nothing.
4. Standby always releases the rudder at once, and it stays released until I give a steering order.
5. The weather is the same in every trial, whatever the settings and whoever else is connected, and the same sentences always get the same answers.
6. The pilot follows a real wind shift, and doesn't chase the waves.
7. A pilot that has the wind never goes on with a stalled tack for more than a minute without telling me, whatever the settings. The limit is that each swing of the boom restarts the minute, so waves that keep swinging it can leave her head to wind with no alarm.
8. In `WIND` mode, a tack or a confirmed gybe goes the way round that I ordered, whatever the settings.
9. With `WIND_RESUME` on, once the wind is back I'm not left on the compass just because it was lost.
10. The report's `course_error` is what I'd work out from the `STATE` of every step.
11. A sweep changes nothing: every later answer is what it would have been without it.
12. Each result of a sweep is what I'd get by sailing that replay by hand, so a replay never carries out a held order that I didn't confirm myself. With my own settings, unchanged since `START`, the result is my own `REPORT`.

## Other rules

### Orders
- "At once" means before any more simulated time passes, so a `STANDBY` that's sent behind a `RUN` or a `SWEEP` takes effect when that ends.
- A steering order engages a pilot in standby. `TURN`, `TACK` and `GYBE` keep the mode, and from standby they steer by compass.
- `ANGLE`, and a tack or a gybe in `WIND` mode, are reckoned from the damped wind, or from the quick one if the two are over 30 degrees apart.
- By compass, `TACK` and `GYBE` mirror the damped wind. They mirror the quick one instead if that heading wouldn't take her through the wind, or would gybe her after a tack.
- A held order is dropped by another steering order that isn't refused, by the boom swinging, and by the wind being lost or found. Its numbers start from 1 in each trial.

### Gybes
- A target of exactly 180 counts as past the stern. Any other course within 10 degrees of dead downwind is accepted, and sailed at 170. The pilot goes back to it when the wind allows.
- When the wind has crept round the stern but the boom hasn't swung, the pilot steers back without asking.
- To stop a gybe, the pilot may use up to 30 degrees of rudder, whatever the settings. Without the wind, it does so by the wind that it last had, unless its heading lies within 5 degrees of dead downwind by that wind, or beyond.
- A confirmed gybe in `WIND` mode doesn't wait for the damped wind to catch up. She turns on until she's 170 degrees off the quick wind on the new side, under `GYBE_RISK` if that's beyond her course.
- In a confirmed turn that takes two gybes, the pilot stops short of the second.
- After an accidental gybe, the pilot stays on the new side. If it has the wind, it raises `GYBE_RISK` while its course is on the old one.
- `GYBE_RISK` is raised and cleared by the step after an order, and not by the order itself.

### Without the wind
- `VANE`, `ANGLE`, `TACK` and `GYBE` are refused.
- When the wind goes stale in a turn, the pilot holds the heading at the end of the turn, as last checked against the wind. It gives that up only if she gybes, and going back to it would gybe her again. It then holds the heading that's 170 degrees off the wind on the new side, as the boom shows it.
- The pilot tells a gybe from a tack by the wind that it lost, or if it never had one, by which way she's turning. So a shift of some 90 degrees or more in a dropout can make it take one for the other.
- A confirmation lasts until she gybes, or is within a degree of her heading or past it. If the order was held for `NO_WIND`, it also ends once the wind shows that the turn is no gybe.
- If the pilot never had the wind, a confirmation outlasts a swing of the boom only if both her order and her last step were turning her as in a tack. A shift that gybes her while she's heading up looks the same, and doesn't use it up. Whatever gybes her against a confirmed turn, she goes on to its heading, even if that gybes her back.
- An accidental gybe doesn't cancel going back to the wind angle.

### The boat and the weather
- Boat speeds are interpolated. They fall to zero at half of a row's first angle, and in a calm. The last angle and the strongest wind hold beyond the table.
- Waves rock the boat but don't slow her, and there's no current or leeway. The same sea meets a boat differently where she sails differently.
- Waves that she meets less often than every 25 seconds are steered against, even with `WAVE_FILTER` on. That's mostly when she keeps pace with them, and her own turning sets their rhythm. So are waves that she sails over 170 metres between, and from 70 metres they are in part.
- The mast's height is learned from the masthead's swing, so a tack teaches it as well as the waves. Until it's learned, the pilot's wind can be a few degrees out while a gust heels the boat. Waves in 3 knots can then put it over 20 degrees out, and so start a stalled tack's 60 seconds some 20 seconds late.
- A change to the tables or the settings takes effect at once, even in the middle of a trial. Gusts, shifts and dropouts may start, and last, up to 1,000 hours.

### Trials and sweeps
- `START` sends no `ALARM` to clear the last trial's.
- A tack that's under way at a `MARK` counts after it, when she gets over 20 degrees onto the new side.
- A sweep's way and figure are spelled exactly as README.md has them, and so are `WAVE_FILTER`, `WIND_RESUME`, `ON` and `OFF`. Any other setting's name may be in either case, in `SET` as in a sweep, so `GAIN` and `gain` are the same one.
- A `SET` of a swept setting counts toward the 1,000 sentences to keep, though it does nothing in that sweep.
- `mishaps` counts the accidental gybes that `REPORT` does, so those in standby too.

### Connections
- A connection that's silent for an hour is closed, as is one that stops for a minute in the middle of a line, or doesn't read its answers for a minute.
- Closing only the sending side isn't hanging up, so a client that pipes its sentences in still gets the whole of a sweep, as it does of a run.
