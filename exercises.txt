# Sample exercises. Each ends in close quarters unless the student acts.
#
# NAME own COURSE SPEED target BEARING RANGE going COURSE SPEED
# followed by any number of: turn N COURSE SPEED

head-on        own 000 12  target 000 8.0  going 180 12
crossing       own 000 12  target 045 6.0  going 270 12
overtaking     own 045 18  target 000 3.0  going 045 8

# She would have passed clear down the port side, but turns to port across the student's bow.
turns-to-port  own 000 12  target 350 8.0  going 180 12  turn 3 130 12  turn 9 130 6
