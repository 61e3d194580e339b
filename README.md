# Shearing Shed Tally Board

An HTTP service that records the sheep counted out of each stand's pen.
