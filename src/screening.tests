import ./barge { after, inclined, prepared_lines, read, send, send_all }
import ./inclining { Inclining }

fn rejections(inclining: Inclining) -> List<(Int, Cause)> {
  inclining.logbook.readings.filter_map(
    reading => reading.rejection.map(reason => (reading.step, reason.cause))
  )
}

type Jitter = Int where -1 <= it <= 1

test "readings that are within a millimetre are never rejected" (jitter: [Jitter; 9]) {
  expect rejections(inclined(jitter.map(push => Int(push)))).is_empty()
}

test "a gust at any one reading gets that reading rejected, and no other" {
  index = each(0..9)
  var pushes = List.filled(9, 0)
  pushes[index] = each(-60, -8, 8, 60)
  expect rejections(inclined(pushes)).map(rejection => rejection.0) == [2 * index + 1]
}

test "a ship that doesn't come back upright suggests wind" {
  var inclining = inclined([0, 0, 0, 0])
  send_all(edit inclining, ["MOVE b 5 -5"])
  expect read(edit inclining, 12) == """
    OK reading 9 is recorded
      reading 9 is rejected; wind suspected: fore hung 12.0 mm to starboard of the line
    """
}

test "a tilt that falls short at its far end suggests a mooring, and any other error wind" {
  expect rejections(inclined([0, 0, -20, 0, 0, 0, 20, 0, 0])) == [(5, :mooring), (13, :mooring)]
  expect rejections(inclined([0, 0, 20, 0, 0, 0, -20, 0, 0])) == [(5, :wind), (13, :wind)]
  expect rejections(inclined([0, 0, 0, -20, 0, 0, 0, 0, 0])) == [(7, :wind)]
}

test "one pendulum that's off by itself isn't blamed on the weather" {
  var inclining = inclined([0, 0, 0])
  expect send(edit inclining, "READ 6 700 640")
    .ends_with("the pendulums disagree: aft hung 180.0 mm to starboard of the line")
}

test "of three readings that bend, none is blamed until another settles it" {
  var inclining = inclined([0, 0, -20])
  expect read(edit inclining, -20).ends_with("it's too soon to tell which is wrong")
  expect rejections(inclining).is_empty()

  _ = read(edit inclining)
  expect rejections(inclining) == [(5, :mooring), (6, :mooring)]
  expect inclining.logbook.awaiting_repeat().is_empty()
}

test "bad repeats never outvote the line, however many there are" {
  var inclining = inclined([0, 0, 0, 0, 0, 0, 20])
  for _ in 0..12 { _ = read(edit inclining, 20) }
  expect inclining.logbook.counted().map(reading => reading.step) == [1, 3, 5, 7, 9, 11]
}

test "a wider tolerance lets more through" {
  var inclining = after(
    prepared_lines + [
      "TOLERANCE 10", "BEGIN", "READ 1 500 300", "MOVE a -5 5", "READ 3 600 380", "MOVE b -5 5",
      "READ 5 700 460",
    ]
  )
  expect read(edit inclining, 12) == "OK reading 6 is recorded"
  expect read(edit inclining, 40).contains("reading 7 is rejected")
}
