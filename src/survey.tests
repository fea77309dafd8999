import ./helpers/dialogue { after, send, send_all }
import ./helpers/example

const tested = Load { mass: 1_000, lcg: 30, tcg: 0, vcg: 4 }

test "the empty ship leaves out the test weights, stray items and liquids, and gains what's missing" {
  survey = after([
    "REMOVE staging 20 40 2 9",
    "TANK fuel 80 10 -1 1 45.5",
    "ADD lifeboat 10 20 5 8",
    "TANK water 10 50 0 2 4.5",
  ]).survey
  weights = [Load { mass: 100, lcg: 30, tcg: 0, vcg: 5 }]

  // The moments are 25100, 90 and 3300 t.m.
  expect survey.empty_ship(tested, weights)
    == Load { mass: 800, lcg: 31.375, tcg: 0.112, vcg: 4.125 }
  expect survey.free_surface() == 50
}

test "an item that's in the wrong place is removed there and added where it belongs" {
  survey = after(["REMOVE mast-on-deck 10 30 0 5", "ADD mast 10 30 0 15"]).survey
  expect survey.empty_ship(tested, []) == Load { ..tested, vcg: 4.1 }
}

test "an item that's in the wrong place needs a second name for its ADD" {
  var inclining = after(example.lines() + ["REMOVE pump 3 10 0 6"])
  expect send(edit inclining, "ADD Pump 3 20 0 1").starts_with("ERR exists")
  send_all(edit inclining, ["ADD pump-fitted 3 20 0 1"])
  expect send(edit inclining, "FINISH")
    == "OK the empty ship weighs 1402.000 t; LCG 30.283 m, TCG 0.009 m, VCG 4.472 m"
}

test "a survey that leaves no ship is refused" {
  survey = after(["REMOVE ballast {each("1000", "1200", "999.999")} 1 0 1"]).survey
  expect survey.empty_ship(tested, []) fails Refusal { code: :implausible, .. }
}

test "a second item of the same name doesn't replace the first" {
  var inclining = after(["REMOVE staging 20 40 2 9"])
  expect send(edit inclining, "ADD Staging 2 4 2 9").starts_with("ERR exists")
  expect send(edit inclining, "DROP ITEM staging") == "OK dropped staging from the survey"
  expect send(edit inclining, "DROP ITEM staging") == "ERR missing staging isn't in the survey"
  expect send(edit inclining, "SURVEYED") == "OK the survey has 0 items"
}
