# A square that's folded in half twice.
sheet 0,0 10,0 10,10 0,10
valley   0,5 10,5
valley   5,0 5,5
mountain 5,5 5,10
