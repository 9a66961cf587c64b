# Ten minutes to windward in a gusty northerly, with the wave filter on
POLAR,6,42,4.4,60,5.4,90,5.9,120,5.4,150,4.1,180,3.2
POLAR,12,40,6.6,60,7.6,90,8.2,120,8.3,150,7.1,180,6.0
POLAR,20,38,7.1,60,8.3,90,9.6,120,11.2,150,10.4,180,8.6
WIND,0,14
GUST,60,30,6,8
GUST,400,45,8,-5
SHIFT,240,60,0,-10
WAVE,1.5,6,0
WAVE,0.4,4,15
START,318
ANGLE,42
RUN,600
REPORT

# The same weather, with the wave filter off
SET,WAVE_FILTER,OFF
START,318
ANGLE,42
RUN,600
REPORT

# That trial again for six combinations of settings, ranked by progress to windward
SWEEP,MOST,vmg,WIND_DAMPING,120,8,0,WAVE_FILTER,ON,OFF

# A gybe waits for its confirmation, and then the wind sensor fails
SET,WAVE_FILTER,ON
DROPOUT,50,60
START,215
VANE
GYBE
RUN,10
CONFIRM,1
RUN,60
STANDBY
