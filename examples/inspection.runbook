# Weekly inspection. With a pitch of 90, the probe lies level and points along the yaw.
10 at 600 0 1150 rpy 0 90 -60  attach probe
20 at 600 0 1150 rpy 0 90 60   # Both ends are clear, but the probe swings through the column.
30 attach camera
40 at 300 900 1150 rpy 0 90 90
50 at -400 900 1150 rpy 0 90 90  detach probe  # The camera passes just under the lamp.
60 at -400 0 1000 rpy 0 90 90  detach camera
