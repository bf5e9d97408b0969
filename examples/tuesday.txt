title Tuesday Pairs
scale neuberg

pair 1 Ada & Ben
pair 2 Cleo & Dev
pair 3 Esme & Finn
pair 4 Gus & Hana
pair 5 Ivo & Jun
pair 6 Kit & Lena
pair 7 Mo & Noor
pair 8 Otto & Pia
pair 9 Quin & Zoë

# North-South, East-West, and the score for North-South. One pair sits out each board.
board 1
1 2 450
3 4 420
5 6 420
7 8 -50

board 2
1 3 -110
2 5 -140
4 7 -110
6 9 50

board 3
8 1 -620
9 2 -650
3 5 620
4 6 -620

board 4
1 4 630
2 7 60% 40%  # Pair 7 saw a hand.
3 8 660
5 9 600

board 5  # The last table ran out of time.
6 1 110
7 3 140
9 8 pass

board 6
5 1 -600
2 4 -630
3 9 100
8 6 -600
