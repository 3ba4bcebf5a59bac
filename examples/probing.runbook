# Probing the top of the press. With a pitch of 180, the probe points down.
10 at 1300 -700 1800 rpy 0 180 0  attach probe
20 tip probe at 1300 -700 940 rpy 0 180 0  # The tip stops 40 mm above the press.
30 tip probe by 0 0 0 rpy 0 40 0           # The probe tilts about its still tip.
40 tip probe by 0 0 -100  detach probe     # It backs out along its own axis.
