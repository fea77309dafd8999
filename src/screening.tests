import ./helpers/barge { inclined, prepared_lines, read, usual_moves }
import ./helpers/dialogue { after, rejected_steps, rejection_lines, rejections, send, send_all }
import ./helpers/example
import ./inclining { Inclining }

type Jitter = Int where -1 <= it <= 1

test "readings that are within a millimetre are never rejected" (jitter: [Jitter; 9]) {
  expect rejections(inclined(jitter.map(push => Int(push)))).is_empty()
}

test "a gust at any one reading gets that reading rejected, and no other" {
  index = each(0..9)
  var pushes = List.filled(9, 0)
  pushes[index] = each(-60, -8, 8, 60)
  expect rejected_steps(inclined(pushes)) == [2 * index + 1]
}

test "a ship that doesn't come back upright suggests wind" {
  var inclining = inclined([0, 0, 0, 0])
  send_all(edit inclining, ["MOVE b 5 -5"])
  expect read(edit inclining, 12) == """
    OK reading 9 is recorded
      reading 9 is rejected; wind suspected: fore hung 12.0 mm to starboard of the line
    """
}

test "a tilt that falls short at its far end suggests a mooring, and any other error wind" {
  expect rejections(inclined([0, 0, -20, 0, 0, 0, 20, 0, 0])) == [(5, :mooring), (13, :mooring)]
  expect rejections(inclined([0, 0, 20, 0, 0, 0, -20, 0, 0])) == [(5, :wind), (13, :wind)]
  expect rejections(inclined([0, 0, 0, -20, 0, 0, 0, 0, 0])) == [(7, :wind)]
}

test "one pendulum that's off by itself isn't blamed on the weather" {
  var inclining = inclined([0, 0, 0])
  expect send(edit inclining, "READ 6 700 640")
    .ends_with("the pendulums disagree: aft hung 180.0 mm to starboard of the line")
}

test "of three readings that bend, none is blamed until another settles it" {
  var inclining = inclined([0, 0, -20])
  expect read(edit inclining, -20).ends_with("it's too soon to tell which is wrong")
  expect rejections(inclining).is_empty()

  _ = read(edit inclining)
  expect rejections(inclining) == [(5, :mooring), (6, :mooring)]
  expect inclining.logbook.awaiting_repeat().is_empty()
}

test "bad repeats never outvote the line, however many there are" {
  var inclining = inclined([0, 0, 0, 0, 0, 0, 20])
  for _ in 0..12 { _ = read(edit inclining, 20) }
  expect inclining.logbook.counted().map(reading => reading.step) == [1, 3, 5, 7, 9, 11]
}

test "a wider tolerance lets more through" {
  var inclining = after(
    prepared_lines + [
      "TOLERANCE 10", "BEGIN", "READ 1 500 300", "MOVE a -5 5", "READ 3 600 380", "MOVE b -5 5",
      "READ 5 700 460",
    ]
  )
  expect read(edit inclining, 12) == "OK reading 6 is recorded"
  expect read(edit inclining, 40).contains("reading 7 is rejected")
}

test "a mooring isn't taken for wind when the other readings are a millimetre out" {
  var inclining = inclined([-1, 1, -9])
  _ = read(edit inclining, -9)
  for i, push in [1, -1, 1, 0] {
    send_all(edit inclining, [usual_moves[i + 2]])
    _ = read(edit inclining, push)
  }

  expect rejections(inclining) == [(5, :mooring), (6, :mooring)]
}

test "moorings on both sides aren't taken to explain a gust, if one side has only one tilt" {
  var inclining = inclined([0, 20, 0])
  send_all(edit inclining, ["MOVE a 5 -5", "MOVE b 5 -5", "MOVE c 5 -5"])
  _ = read(edit inclining)
  expect rejections(inclining) == [(3, :wind)]
}

// ## Weights that aren't quite alike

const out_to_starboard: List<Text> = [
  "READ 1 500 300", "MOVE a -5 5", "READ 3 600 380", "MOVE b -5 5",
]

const lighter_result = "OK the empty ship weighs 1402.369 t; LCG 30.262 m, TCG 0.008 m, VCG 4.484 m"

// Makes it as far as the first move to port, after two readings that a mooring held back.
fn held_to_starboard(b: Str, held_marks: Str, marks_for_b: Str) -> Inclining {
  var inclining = example.with_b(b)
  send_all(
    edit inclining,
    out_to_starboard + [
      "READ 5 {held_marks}",
      "READ 6 {held_marks}",
      "MOVE a 5 -5",
      "READ 8 {marks_for_b}",
      "MOVE b 5 -5",
      "READ 10 500 300",
      "MOVE c 5 -5",
    ],
  )
  inclining
}

test "a mooring is blamed only once she has been read to port" {
  (b, held_marks, marks_for_b, short) =
    each(("7.011", "675 440", "595 376", "20.0"), ("5.904", "670 436", "580 364", "10.0"))
  var inclining = held_to_starboard(b, held_marks, marks_for_b)
  expect rejections(inclining).is_empty()
  expect send(edit inclining, "READ 12 400 220") == """
    OK reading 12 is recorded
      reading 5 is rejected; taut mooring suspected: fore hung {short} mm to port of the line
      reading 6 is rejected; taut mooring suspected: fore hung {short} mm to port of the line
    """
}

test "one repeat with the mooring slack leads to the result" {
  var inclining = held_to_starboard("7.011", "675 440", "595 376")
  send_all(edit inclining, [
    "READ 12 400 220", "MOVE c -5 0", "READ 14 450 260", "MOVE c 0 5", "MOVE a -5 5", "MOVE b -5 5",
    "READ 18 695 456", "MOVE a 5 -5", "MOVE b 5 -5", "READ 21 500 300",
  ])
  expect send(edit inclining, "FINISH") == lighter_result
  expect rejection_lines(inclining).map(line => line.cut(';').0)
    == ["reading 5 is rejected", "reading 6 is rejected"]
}

test "a mooring that's slackened in time is blamed at once" {
  var inclining = example.with_b("7.011")
  send_all(edit inclining, out_to_starboard + ["READ 5 675 440", "READ 6 695 456"])
  expect rejections(inclining) == [(5, :mooring)]
}

test "a gust that spoils the first reading is still blamed on the wind" {
  var inclining = example.with_b("7.011")
  send_all(edit inclining, [
    "READ 1 520 316", "MOVE a -5 5", "READ 3 600 380", "MOVE b -5 5", "READ 5 695 456",
    "READ 6 695 456", "MOVE a 5 -5", "READ 8 595 376", "MOVE b 5 -5", "READ 10 500 300",
    "MOVE c 5 -5", "READ 12 400 220", "MOVE c -5 0", "READ 14 450 260", "MOVE c 0 5",
    "READ 16 500 300",
  ])
  expect rejections(inclining) == [(1, :wind)]
  expect send(edit inclining, "FINISH") == lighter_result
}

// Each mark is within 0.9 mm of where its pendulum hung.
test "a mooring that holds back both pendulums isn't blamed on one of them" {
  var inclining = example.with_b("7.011")
  send_all(edit inclining, [
    "READ 1 499.1 300.9",
    "MOVE a -5 5",
    "READ 3 600.9 379.1",
    "MOVE b -5 5",
    "READ 5 674.1 440.9",
    "MOVE a 5 -5",
    "READ 7 595.9 375.1",
    "MOVE b 5 -5",
    "READ 9 499.1 300.9",
    "MOVE c 5 -5",
    "READ 11 399.1 220.9",
  ])
  expect rejections(inclining) == [(5, :mooring)]
}
