# The traditional fish base. Its 22.5 degree creases meet at points that have to be rounded.
sheet 0,0 1,0 1,1 0,1
mountain 0,0 1,1

# The lower flap
valley   0,0 0.707107,0.292893
valley   1,1 0.707107,0.292893
valley   1,0 0.707107,0.292893
mountain 0.707107,0.292893 1,0.292893

# The upper flap
valley   0,0 0.292893,0.707107
valley   1,1 0.292893,0.707107
valley   0,1 0.292893,0.707107
mountain 0.292893,0.707107 0.292893,1
