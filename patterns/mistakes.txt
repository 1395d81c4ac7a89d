# Four vertices along one fold, each of which breaks a different condition.
sheet 0,0 20,0 20,4 0,4
mountain 0,2 20,2

# Three creases
valley   2,2 2,4

# Angles that don't balance
mountain 6,2 6,4
valley   6,2 8,0

# As many valleys as mountains
valley   11,0 11,4

# Six creases, with the narrowest wedges between mountains
mountain 16,2 20,4
mountain 16,2 20,0
valley   16,2 15,4
valley   16,2 15,0
