NEW Barge 7
HULL 60 12 1.025
ROW 1.5 1107 8.75 30 30 36.9
ROW 2 1476 7 30 30 36.9
ROW 2.5 1845 6.05 30 30 36.9
AFLOAT 2.05 1.95 1.025 0.2
REMOVE staging 6.48 40 0 9
TANK fuel 40 10 0 1 147.6
ADD mast 2 30 0 12
SURVEYED
WEIGHT a 7.38 28 -5 4.5
WEIGHT b 7.38 32 -5 4.5
WEIGHT c 7.38 26 5 4.5
WEIGHT d 7.38 34 5 4.5
PENDULUM fore 5
PENDULUM aft 4
BEGIN
READ 1 500 300
MOVE a -5 5
READ 3 601 380
MOVE b -5 5
READ 5 700 459
MOVE a 5 -5
READ 7 612 390
READ 8 600 381
MOVE b 5 -5
READ 10 499 300
MOVE c 5 -5
READ 12 400 220
MOVE d 5 -5
READ 14 318 155
READ 15 300 141
MOVE c -5 5
READ 17 401 219
MOVE d -5 5
READ 19 500 300
FINISH
REPORT
QUIT
