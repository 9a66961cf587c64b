# Notes

## Open questions
- **Does each client get its own boat?** The spec speaks of clients and of one boat. Each connection has its own here, since a comparison can't be fair while someone else steers.
- **Does the simulation follow the wall clock?** Here it doesn't. Time passes only when the client asks, so that a trial can be repeated exactly. "At once" therefore means before any more simulated time passes.

## Rules that must always hold
1. The pilot never turns my stern through the wind unless I've confirmed that turn in a separate sentence.
2. If the wind sensor goes stale, the pilot holds a compass heading and raises an alarm.
3. A sentence with a bad checksum changes nothing.
4. Standby always releases the rudder at once, and it stays released until I give a steering order.
5. The weather is the same in every trial, whatever the settings and whoever else is connected, and the same sentences always get the same answers.
6. The pilot follows a real wind shift, and doesn't chase the waves.
