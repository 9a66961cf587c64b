# Racing yacht autopilot

A simulated autopilot and boat, driven by checksummed text sentences over TCP.
