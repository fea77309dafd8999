import ./helpers/barge { calm, calm_result, inclined, prepared_lines, read }
import ./helpers/dialogue { after, next_prompt, rejections, send, send_all }
import ./helpers/example
import ./logbook { Pendulum, Reason }
import ./units { Metres, Position }

test "there's no result at any point before the last reading" {
  var inclining = inclined(calm[..each(0..9)])
  expect send(edit inclining, "FINISH").starts_with("ERR early")
}

test "one side isn't enough" {
  var inclining = inclined(calm[..5])
  expect send(edit inclining, "FINISH")
    == "ERR early no counted reading has every pendulum 20.0 mm or more to port of upright"
}

test "a move that wasn't read, or that barely tilts her, isn't a tilt" {
  var inclining = inclined(calm[..5])
  send_all(edit inclining, ["MOVE c 5 -5", "MOVE c -5 2.6"])
  _ = read(edit inclining)  // The fore pendulum swings 24 mm, and the aft one 19.2 mm.
  send_all(edit inclining, ["MOVE c 2.6 5"])
  _ = read(edit inclining)
  expect send(edit inclining, "FINISH").ends_with("to port of upright")

  send_all(edit inclining, ["MOVE c 5 2.5"])
  _ = read(edit inclining)
  send_all(edit inclining, ["MOVE c 2.5 4"])  // This is the check.
  _ = read(edit inclining)
  send_all(edit inclining, ["MOVE c 4 5"])
  _ = read(edit inclining)
  expect send(edit inclining, "FINISH") == calm_result
}

test "pendulums that don't move, or that swing the wrong way, show no tilt" {
  swing = each(0, -100)
  var inclining = after(
    prepared_lines + [
      "BEGIN",
      "READ 1 0 0",
      "MOVE a -5 5",
      "READ 3 {swing} {swing}",
      "MOVE a 5 -5",
      "MOVE c 5 -5",
      "READ 6 {-swing} {-swing}",
      "MOVE c -5 5",
      "READ 8 0 0",
    ]
  )
  expect send(edit inclining, "FINISH").ends_with("to starboard of upright")
}

test "every weight has to be back in its own place, and the pendulums read there" {
  var inclining = inclined(calm)
  send_all(edit inclining, ["MOVE a -5 5", "MOVE c 5 -5"])
  _ = read(edit inclining)
  expect send(edit inclining, "FINISH")
    == "ERR early the weights aren't all back where they started"

  send_all(edit inclining, ["MOVE a 5 -5", "MOVE c -5 5"])
  expect send(edit inclining, "FINISH").ends_with("since the weights came back")

  _ = read(edit inclining)
  send_all(edit inclining, ["MOVE a -5 5", "MOVE a 5 -5"])
  expect send(edit inclining, "FINISH").ends_with("since the weights came back")
}

test "a rejected reading has to be repeated, and then plays no part" {
  var inclining = inclined([0, 40, 0, 0, 0, 0, 0, 0, 0])
  expect send(edit inclining, "FINISH")
    == "ERR early reading 3 was rejected, and hasn't been repeated"

  send_all(edit inclining, ["MOVE a -5 5"])
  _ = read(edit inclining)
  send_all(edit inclining, ["MOVE a 5 -5"])
  _ = read(edit inclining)
  expect send(edit inclining, "FINISH") == calm_result
}

test "readings that are scattered all over give no result" {
  var inclining = inclined([0, 31, -17, -45, 22, 60, 9, -38, -11])
  expect send(edit inclining, "FINISH") == "ERR early the readings aren't on one line"
}

test "a pendulum of the wrong length holds up the result until it's corrected" {
  var inclining = inclined(calm)
  send_all(edit inclining, ["PENDULUM aft 4.4"])
  expect send(edit inclining, "FINISH").ends_with("check their lengths")
  send_all(edit inclining, ["PENDULUM aft 4"])
  expect send(edit inclining, "FINISH") == calm_result
}

// ## Checking the largest tilts

fn unchecked(sides: Str) -> Text {
  "ERR early no counted reading checks the largest tilt to {sides}, with a third to three quarters "
    + "of its moment"
}

test "moorings that take a fifth off the only tilt to each side give no result" {
  var inclining = example.with_a_and_c("7.38", "7.38")
  send_all(edit inclining, example.one_tilt_each_way("580 364", "420 236"))
  expect send(edit inclining, "FINISH") == unchecked("starboard or to port")
  expect next_prompt(inclining).starts_with("MOVE a -5.000 0.000")
}

test "half tilts show those moorings up" {
  var inclining = example.with_a_and_c("7.38", "7.38")
  send_all(edit inclining, [
    "READ 1 500 300", "MOVE a -5 0", "READ 3 550 340", "MOVE a 0 5", "READ 5 580 364",
    "MOVE a 5 -5", "READ 7 500 300", "MOVE c 5 0", "READ 9 450 260", "MOVE c 0 -5",
    "READ 11 420 236",
  ])
  expect rejections(inclining) == [(5, :mooring), (11, :mooring)]

  send_all(edit inclining, [
    "READ 12 400 220", "MOVE c -5 5", "MOVE a -5 5", "READ 15 600 380", "MOVE a 5 -5",
    "READ 17 500 300",
  ])
  expect send(edit inclining, "FINISH") == example.two_weights_result
}

test "a check has from a third to three quarters of the largest moment, to the millimetre" {
  (place, marks, is_check) = each(
    ("2.5", "575 360", true),
    ("2.501", "575 360", false),
    ("-1.666", "533.3 326.7", true),
    ("-1.667", "533.3 326.7", false),
  )
  var inclining = example.with_a_and_c("7.38", "7.38")
  send_all(edit inclining, example.one_tilt_each_way("600 380", "400 220"))
  send_all(edit inclining, [
    "MOVE a -5 {place}",
    "READ 11 {marks}",
    "MOVE a {place} -5",
    "MOVE c 5 0",
    "READ 14 450 260",
    "MOVE c 0 5",
    "READ 16 500 300",
  ])
  expect send(edit inclining, "FINISH")
    == if is_check { example.two_weights_result } else { unchecked("starboard") }
}

test "a gust at a tilt that dwarfs the other gives no result, and its check gets it rejected" {
  var inclining = example.with_a_and_c("22", "1.85")
  send_all(edit inclining, example.one_tilt_each_way("828.1 562.5", "474.9 279.9"))
  expect send(edit inclining, "FINISH") == unchecked("starboard or to port")

  send_all(edit inclining, ["MOVE a -5 0"])
  expect send(edit inclining, "READ 11 649.1 419.2")
    .contains("reading 3 is rejected; wind suspected")

  // The check to port swings the pendulums by less than ten times the tolerance.
  send_all(edit inclining, [
    "MOVE a 0 5",
    "READ 13 798.1 538.5",
    "MOVE a 5 -5",
    "MOVE c 5 0",
    "READ 16 487.5 290",
    "MOVE c 0 5",
    "READ 18 500 300",
  ])
  expect send(edit inclining, "FINISH")
    == "OK the empty ship weighs 1407.670 t; LCG 30.297 m, TCG 0.081 m, VCG 4.485 m"
}

test "a struck tilt is neither the largest nor its check" {
  var logbook = Logbook()
  logbook.hang(Pendulum { name: "fore", length: 5 })
  logbook.hang(Pendulum { name: "aft", length: 4 })
  for i, place in [1, 2, 8, 11] { logbook.record(reading_at(i + 1, place, 0, 0)) }
  expect is_checked(:starboard, logbook)

  // Without 8, nothing checks 11. Without 11 too, 1 checks 2.
  for (step, is_still_checked) in [(3, false), (4, true), (1, false)] {
    logbook.reject(step, Reason { cause: :struck, detail: "doubt" })
    expect is_checked(:starboard, logbook) == is_still_checked
  }
}

// ## Against exact arithmetic

// Each pendulum's mark is out by up to this many tenths of a millimetre. The tolerance is twenty.
type Slip = Int where -26 <= it <= 26

// The aft pendulum is said to be this many millimetres longer than it is.
type LengthError = Int where -120 <= it <= 120

type Reach = Int where 3 <= it <= 11
type Place = Int where -11 <= it <= 11
type Detours = List<(Place, Slip, Slip)> where it.size <= 5

// Each metre that the weight goes swings the pendulums by 10 mm and 8 mm.
fn reading_at(step: Int, place: Int, fore_slip: Int, aft_slip: Int) -> Reading {
  Reading {
    step,
    arrangement: [Position(Metres(place))],
    moment: place * 7_380_000,
    marks: [Millimetres.units(100 * place + fore_slip), Millimetres.units(80 * place + aft_slip)],
  }
}

// A least-squares line in whole numbers. At x metres, it's (level + rise * x) / scale tenths.
data ExactLine { level: Int, rise: Int, scale: Int }

fn exact_line(points: [(Int, Int)]) -> ExactLine {
  (x, y) = (points.sum(point => point.0), points.sum(point => point.1))
  (xx, xy) = (points.sum(point => point.0 * point.0), points.sum(point => point.0 * point.1))
  ExactLine {
    level: y * xx - x * xy,
    rise: points.size * xy - x * y,
    scale: points.size * xx - x * x,
  }
}

test "there's a result just when exact sums find a line, one tilt for both pendulums, and checks" (
  starboard: Reach,
  port: Reach,
  slips: [Slip; 4],
  detours: Detours,
  length_error: LengthError,
) {
  taken = [(Int(starboard), Int(slips[0]), Int(slips[1])), (-port, Int(slips[2]), Int(slips[3]))]
    + detours.map(((place, fore, aft)) => (Int(place), Int(fore), Int(aft)))
    + [(0, 0, 0)]
  lengths = [5_000, 4_000 + length_error]

  var deck = Deck(), logbook = Logbook()
  deck.add("a", units.Load { mass: 7.38, lcg: 30, tcg: 0, vcg: 4 }, 24)
  logbook.hang(Pendulum { name: "fore", length: Metres.units(lengths[0]) })
  logbook.hang(Pendulum { name: "aft", length: Metres.units(lengths[1]) })

  // A wild reading that was struck, and is repeated next, plays no part.
  logbook.record(reading_at(1, starboard, 900, -700))
  logbook.reject(1, Reason { cause: :struck, detail: "wild" })
  for i, (place, fore, aft) in taken { logbook.record(reading_at(i + 2, place, fore, aft)) }

  // These say how far the worst reading and the worst pendulum are beyond the tolerance.
  points = [
    taken.map(((place, slip, _)) => (place, 100 * place + slip)),
    taken.map(((place, _, slip)) => (place, 80 * place + slip)),
  ]
  lines = points.map(marks => exact_line(marks))
  (scale, squares) = (lines[0].scale, lengths.sum(length => length * length))
  furthest = taken.map(((place, _, _)) => place.abs()).max() else panic("she was read")
  weighted = lines[0].rise * lengths[0] + lines[1].rise * lengths[1]
  var bend = Int.min_value(), discord = Int.min_value()
  for i, line in lines {
    for (x, y) in points[i] {
      bend = max(bend, (y * scale - line.level - line.rise * x).abs() - 20 * scale)
    }

    off = furthest * (line.rise * squares - weighted * lengths[i]).abs()
    discord = max(discord, off - 20 * scale * squares)
  }

  lacking = Side.all.filter(side => {
    out = taken.map(((place, _, _)) => side.sign * place).sorted().reversed()
    not out.any(place => 4 * out[0] <= 12 * place <= 9 * out[0])
  })

  // Rounding decides what's exactly on the limit.
  if bend == 0 or discord == 0 { return }
  if bend > 0 {
    expect obstacle(deck, logbook) == :not_straight
  } else if discord > 0 {
    expect obstacle(deck, logbook) == :pendulums_disagree
  } else if not lacking.is_empty() {
    expect obstacle(deck, logbook) == :not_checked(lacking)
  } else {
    expect obstacle(deck, logbook) is none
  }
}
