import ./helpers/barge { prepared_lines, steady_run }
import ./helpers/dialogue { after, send, send_all }
import ./helpers/example

const listed_as_a =
  "ERR exists those are the figures of the test weight a, which is taken off already"

fn listed_in_survey(item: Str) -> Text {
  "ERR exists those are the figures of {item} in the survey; DROP ITEM it first, or it's taken off twice"
}

test "a REMOVE with a test weight's starting figures is refused, whatever its name" {
  (so_far, rest) = example.split_at("MOVE b -5 5")
  var inclining = after(so_far)
  for line in ["REMOVE a 7.38 28 -5 4.5", "REMOVE block 7.380 28 -5 4.50"] {
    expect send(edit inclining, line) == listed_as_a
  }

  send_all(edit inclining, ["REMOVE a 7.38 28 -5 4.6", "ADD spare 7.38 28 -5 4.5"])
  send_all(edit inclining, ["DROP ITEM a", "DROP ITEM spare"] + rest)
  expect send(edit inclining, "FINISH") == "OK {example.figures}"
}

test "a WEIGHT with a REMOVE's figures is refused until that's dropped" {
  (so_far, rest) = example.split_at("SURVEYED")
  var inclining = after(so_far + ["REMOVE block 7.38 28 -5 4.5", "SURVEYED"])
  expect send(edit inclining, "WEIGHT a 7.38 28 -5 4.5") == listed_in_survey("block")
  send_all(edit inclining, ["DROP ITEM block"] + copy rest[1..])
  expect send(edit inclining, "FINISH") == "OK {example.figures}"
}

test "a weight that's dropped between runs, and stays aboard, can be surveyed" {
  var inclining = example.through("READ 19")
  send_all(edit inclining, ["ABANDON b is too hard to reach"])
  expect send(edit inclining, "REMOVE b 7.38 32 -5 4.5").starts_with("ERR exists")
  send_all(edit inclining, [
    "DROP WEIGHT b",
    "REMOVE b 7.38 32 -5 4.5",
    "SURVEYED",
    example.drafts,
    "BEGIN",
  ])
  steady_run(edit inclining)
  expect send(edit inclining, "FINISH") == example.true_result
}

test "only a REMOVE and a weight that are the same in all four figures are refused" {
  for figures in ["7.381 28 -5 4.5", "7.38 28.001 -5 4.5", "7.38 28 5 4.5", "7.38 28 -5 4.499"] {
    _ = after(prepared_lines + ["BEGIN", "READ 1 0 0", "MOVE a -5 5", "REMOVE block {figures}"])
    _ = after(["REMOVE block {figures}"] + prepared_lines)
  }

  for line in ["ADD spare 7.38 28 -5 4.5", "TANK water 7.38 28 -5 4.5 0"] {
    _ = after(prepared_lines + [line])
    _ = after([line] + prepared_lines)
  }
}

test "any other reason to refuse a REMOVE or a WEIGHT comes first" {
  var inclining = after(prepared_lines + ["REMOVE fender 1 30 7 4"])
  expect send(edit inclining, "REMOVE staging 7.38 28 -5 4.5")
    .starts_with("ERR exists staging is in")
  expect send(edit inclining, "WEIGHT a 6.48 40 0 9").starts_with("ERR exists there's a weight")
  expect send(edit inclining, "WEIGHT e 1 30 7 4").starts_with("ERR implausible")

  send_all(edit inclining, List.filled_by(28, i => "WEIGHT w{i} 1 30 0 4"))
  send_all(edit inclining, List.filled_by(1_998, i => "ADD i{i} 1 30 0 4"))
  for line in ["WEIGHT e 6.48 40 0 9", "REMOVE block 7.38 28 -5 4.5"] {
    expect send(edit inclining, line).starts_with("ERR full")
  }

  var finished = after(example.lines() + ["FINISH"])
  for line in ["WEIGHT e 6.48 40 0 9", "REMOVE block 7.38 28 -5 4.5"] {
    expect send(edit finished, line).starts_with("ERR late")
  }
}

test "between runs, a WEIGHT is early before it's a twin, and one that's refused needs no new drafts" {
  var inclining = example.through("READ 3")
  send_all(edit inclining, ["ABANDON rain"])
  expect send(edit inclining, "REMOVE x 7.38 28 -5 4.5") == listed_as_a
  expect send(edit inclining, "WEIGHT e 6.48 40 0 9").starts_with("ERR early")

  send_all(edit inclining, ["MOVE a 5 -5", "SURVEYED", example.drafts])
  expect send(edit inclining, "WEIGHT e 6.48 40 0 9") == listed_in_survey("staging")
  send_all(edit inclining, ["BEGIN"])
}

test "a WEIGHT's refusal names the first REMOVE with its figures, and the first run needs no new drafts" {
  var inclining =
    after(example.split_at("BEGIN").0 + ["REMOVE fender 1 30 0 4", "REMOVE buffer 1 30 0 4"])
  expect send(edit inclining, "WEIGHT e 1 30 0 4") == listed_in_survey("fender")
  send_all(edit inclining, ["DROP ITEM fender"])
  expect send(edit inclining, "WEIGHT e 1 30 0 4") == listed_in_survey("buffer")
  send_all(edit inclining, ["DROP WEIGHT b", "BEGIN"])
}
