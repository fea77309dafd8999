import ./helpers/barge { calm, inclined, prepared_lines }
import ./helpers/dialogue { after, send_all }
import ./helpers/example

test "a finished test's report" {
  var inclining = after(
    prepared_lines + [
      "TANK fuel 40 10 0 1 147.6",
      "ADD mast 2 30 0 12",
      "BEGIN",
      "READ 1 500 300",
      "MOVE a -5 5",
      "READ 3 600 380",
      "MOVE a 5 -5",
      "MOVE c 5 -5",
      "READ 6 420 236",
      "READ 7 400 220",
      "MOVE c -5 5",
      "READ 9 505 300",
      "READ 10 500 300",
      "MOVE a -5 0",
      "READ 12 550 340",
      "MOVE c 5 -5",
      "READ 14 450 260",
      "MOVE a 0 -5",
      "MOVE c -5 5",
      "READ 17 500 300",
      "FINISH",
    ]
  )
  expect lines(inclining).join("\n") == """
    == Hull
    60.000 m by 12.000 m, tabled in water of 1.0250 t/m3
    drafts 2.000 m aft and 2.000 m forward, in water of 1.0250 t/m3
    list 0.00 degrees to starboard
    == Flotation table
    draft m    tonnes   KM m   LCB m   LCF m  MCT t.m/cm
    1.500    1107.000  8.750  30.000  30.000      36.900
    2.000    1476.000  7.000  30.000  30.000      36.900
    2.500    1845.000  6.050  30.000  30.000      36.900
    == Survey
    item            tonnes   LCG m  TCG m   VCG m  FSM t.m
    remove staging   6.480  40.000  0.000   9.000
    tank fuel       40.000  10.000  0.000   1.000  147.600
    add mast         2.000  30.000  0.000  12.000
    == Test weights
    weight  tonnes   LCG m   TCG m  VCG m  now at m
    a        7.380  28.000  -5.000  4.500    -5.000
    b        7.380  32.000  -5.000  4.500    -5.000
    c        7.380  26.000   5.000  4.500     5.000
    d        7.380  34.000   5.000  4.500     5.000
    == Pendulums
    fore is 5.000 m long
    aft is 4.000 m long
    a mark may be 2.0 mm off the line
    == Moves and readings
    step                            moment t.m  fore mm  aft mm  tilt deg  off line mm
    1 reading                            0.000    500.0   300.0      0.00          0.0
    2 move a from -5.000 to 5.000
    3 reading                           73.800    600.0   380.0      1.15          0.0
    4 move a from 5.000 to -5.000
    5 move c from 5.000 to -5.000
    6 reading, REJECTED                -73.800    420.0   236.0     -0.92         20.0
    7 reading                          -73.800    400.0   220.0     -1.15          0.0
    8 move c from -5.000 to 5.000
    9 reading, REJECTED                  0.000    505.0   300.0      0.03          5.0
    10 reading                           0.000    500.0   300.0      0.00          0.0
    11 move a from -5.000 to 0.000
    12 reading                          36.900    550.0   340.0      0.57          0.0
    13 move c from 5.000 to -5.000
    14 reading                         -36.900    450.0   260.0     -0.57          0.0
    15 move a from 0.000 to -5.000
    16 move c from -5.000 to 5.000
    17 reading                           0.000    500.0   300.0      0.00          0.0
    == Rejected readings
    reading 6 is rejected; taut mooring suspected: fore hung 20.0 mm to starboard of the line
    reading 9 is rejected; the pendulums disagree: fore hung 5.0 mm to starboard of the line
    == Result
    KM 7.000 m, GM 2.500 m, free surface correction 0.100 m
    ship         tonnes   LCG m  TCG m  VCG m
    as tested  1476.000  30.000  0.000  4.400
    empty      1402.000  30.524  0.000  4.484
    """
}

test "a report gives away no result before it's issued" {
  var inclining = inclined(calm)
  expect lines(inclining).last_items(2) == ["== Result", "not issued"]
  expect not lines(inclining).any(line => line.contains("GM"))
  send_all(edit inclining, ["FINISH"])
  expect lines(inclining).any(line => line.contains("GM 2.500"))
}

test "a new test has a report too" {
  expect lines(after([])).first_items(2) == ["== Hull", "none"]
}

test "abandoned runs come first, in order, each followed by its moves home" {
  var inclining = example.through("READ 7")
  send_all(edit inclining, [
    "ABANDON the wind got up",
    "MOVE b 5 -5",
    "DROP WEIGHT b",
    "DROP WEIGHT d",
    "DROP PENDULUM aft",
    "PENDULUM fore 6",
    "TOLERANCE 3",
    "SURVEYED",
    "AFLOAT 2.03 1.93 1.02 0",
    "BEGIN",
    "READ 9 510",
    "MOVE c 5 0",
    "STRIKE 9 a tug went by",
    "ABANDON rain",
    "MOVE c 0 5",
    "SURVEYED",
    "AFLOAT 2 2 1 0",
    "BEGIN",
    "READ 12 500",
  ])
  (earlier, present) = lines(inclining).join("\n").cut_text("\n== Hull\n")
  expect earlier == """
    == Run 1, abandoned
    remark: the wind got up
    drafts 2.050 m aft and 1.950 m forward, in water of 1.0250 t/m3
    list 0.20 degrees to starboard
    == Run 1: test weights
    weight  tonnes   LCG m   TCG m  VCG m  left at m
    a        7.380  28.000  -5.000  4.500     -5.000
    b        7.380  32.000  -5.000  4.500      5.000
    c        7.380  26.000   5.000  4.500      5.000
    d        7.380  34.000   5.000  4.500      5.000
    == Run 1: pendulums
    fore is 5.000 m long
    aft is 4.000 m long
    a mark may be 2.0 mm off the line
    == Run 1: moves and readings
    step                           moment t.m  fore mm  aft mm
    1 reading                           0.000    500.0   300.0
    2 move a from -5.000 to 5.000
    3 reading                          73.800    601.0   380.0
    4 move b from -5.000 to 5.000
    5 reading                         147.600    700.0   459.0
    6 move a from 5.000 to -5.000
    7 reading, REJECTED                73.800    612.0   390.0
    == Run 1: rejected readings
    reading 7 is rejected; wind suspected: fore hung 11.7 mm to starboard of the line
    == Moves home after run 1
    8 move b from 5.000 to -5.000
    == Run 2, abandoned
    remark: rain
    drafts 2.030 m aft and 1.930 m forward, in water of 1.0200 t/m3
    list 0.00 degrees to starboard
    == Run 2: test weights
    weight  tonnes   LCG m   TCG m  VCG m  left at m
    a        7.380  28.000  -5.000  4.500     -5.000
    c        7.380  26.000   5.000  4.500      0.000
    == Run 2: pendulums
    fore is 6.000 m long
    a mark may be 3.0 mm off the line
    == Run 2: moves and readings
    step                           moment t.m  fore mm
    9 reading, REJECTED                 0.000    510.0
    10 move c from 5.000 to 0.000
    == Run 2: rejected readings
    reading 9 is rejected; struck by the architect: a tug went by
    == Moves home after run 2
    11 move c from 0.000 to 5.000
    == Run 3, the present one
    """
  expect present?.cut_text("== Moves and readings\n").1 == """
    step        moment t.m  fore mm  tilt deg  off line mm
    12 reading       0.000    500.0      0.00          0.0
    == Rejected readings
    none
    == Result
    not issued
    """
}

test "a move home is shown once, even if the next run has no reading" {
  var inclining = example.through("READ 3")
  send_all(edit inclining, [
    "ABANDON rain",
    "MOVE a 5 -5",
    "SURVEYED",
    example.drafts,
    "BEGIN",
    "ABANDON more rain",
  ])
  (written, move) = (lines(inclining).join("\n"), "4 move a from 5.000 to -5.000")
  expect written.count(move) == 1
  expect written.contains("== Moves home after run 1\n{move}\n")
  expect written.contains("== Run 2: moves and readings\nnone\n")
  expect not written.contains("Moves home after run 2")
}
