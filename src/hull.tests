import ./helpers/barge { table_lines }
import ./helpers/dialogue { after, send }

fn flotation_after(lines: [Text]) -> Flotation { after(lines).hull.flotation() }

test "a level ship is read from the table, between its rows and at its ends" {
  for (draft, displacement, km) in [
    ("1.5", "1107.000", "8.750"),
    ("2.1", "1549.800", "6.810"),
    ("2.5", "1845.000", "6.050"),
  ] {
    found = flotation_after(table_lines + ["AFLOAT {draft} {draft} 1.025 0"])
    expect "{found.displacement} {found.km} {found.lcg}" == "{displacement} {km} 30.000"
  }
}

test "at the same draft, she displaces less in fresh water" {
  expect flotation_after(table_lines + ["AFLOAT 2 2 1 0"]).displacement == 1440
}

test "trim by the stern puts the center of gravity aft, whatever the water" {
  // For a box, the shift is trim * length / (12 * draft).
  expect flotation_after(table_lines + ["AFLOAT 2.1 1.9 {each("1", "1.025")} 0"]).lcg == 29.5
  expect flotation_after(table_lines + ["AFLOAT 1.9 2.1 1.025 0"]).lcg == 30.5
}

test "a trimmed ship is read at her center of flotation" {
  found = flotation_after([
    "HULL 100 20 1",
    "ROW 5 5000 9 50 40 100",
    "ROW 3 3000 11 50 40 100",
    "AFLOAT 4.5 3.5 1 0",
  ])
  expect found == Flotation { draft: 4.1, displacement: 4100, km: 9.9, lcg: 47.561, list: 0 }
}

test "a slip in the table or the drafts is refused" {
  var inclining = after(table_lines)
  for (line, reply) in [
    ("ROW 2 1500 7 30 30 36.9", "ERR exists there's a row for 2.000 m; DROP ROW it first"),
    (
      "ROW 3 221.4 5.5 30 30 36.9",
      "ERR implausible displacement has to rise with draft, and it's 1107.000 t at 1.500 m",
    ),
    (
      "ROW 3 1845 5.5 30 30 36.9",
      "ERR implausible displacement has to rise with draft, and it's 1845.000 t at 2.500 m",
    ),
    ("AFLOAT 2.501 2.501 1.025 0", "ERR early the table needs a ROW on each side of 2.501 m"),
    ("AFLOAT 1.4 1.4 1.025 0", "ERR early the table needs a ROW on each side of 1.400 m"),
    ("AFLOAT 2 2 1025 0", "ERR usage 1025 is outside 0.9 to 1.3 t/m3"),
    ("AFLOAT 2,1 2 1 0", "ERR usage 2,1 isn't a number with at most 3 decimals"),
    ("AFLOAT 2 2 1 \u{1b}[2J", "ERR usage that line has a control character"),
    ("DROP ROW 3", "ERR missing there's no row for 3.000 m"),
  ] {
    expect send(edit inclining, line) == reply
  }
}

test "a row can be corrected" {
  lines = table_lines + ["AFLOAT 2 2 1.025 0", "drop row 2", "ROW 2 1480 7 30 30 36.9"]
  expect flotation_after(lines).displacement == 1480
}
