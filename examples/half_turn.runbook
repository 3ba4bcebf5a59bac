1 at 600 0 1150 rpy 0 90 90 attach probe
2 at 600 0 1150 rpy 0 90 269.995
3 at 600 0 1150 rpy 0 90 180  # A pose on the way picks the direction.
4 at 600 0 1150 rpy 0 90 90
