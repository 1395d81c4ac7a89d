1 200.0 200.0 -200.0 200.0
3 -200.0 -200.0 82.84271247461902 -82.84271247461902
1 200.0 -82.84271247461902 200.0 -200.0
2 -200.0 -200.0 -1.4210854715202004E-14 0.0
2 0.0 2.8421709430404007E-14 200.0 200.0
3 200.0 200.0 82.84271247461902 -82.84271247461902
1 -200.0 -200.0 -200.0 200.0
3 200.0 -200.0 82.84271247461902 -82.84271247461902
2 82.84271247461902 -82.84271247461902 200.0 -82.84271247461902
4 -260.0 260.0 260.0 -260.0
3 -200.0 -200.0 -82.84271247461902 82.84271247461902
3 200.0 200.0 -82.84271247461902 82.84271247461902
1 200.0 -82.84271247461902 200.0 200.0
3 -200.0 200.0 -82.84271247461902 82.84271247461902
2 -82.84271247461902 82.84271247461902 -82.84271247461902 200.0
1 -200.0 -200.0 200.0 -200.0
1 50.0 -200.0 -50.0 -200.0
