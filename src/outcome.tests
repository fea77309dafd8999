import ./barge { calm, calm_result, inclined, send, send_all }

test "the barge's result is the one worked out by hand" {
  var inclining = inclined(calm)
  expect send(edit inclining, "FINISH") == calm_result
  expect inclining.stage is :finished(Outcome { gm: 2.5, tested: Load { vcg: 4.5, .. }, .. })
}

test "a steady wind throughout makes no difference" {
  var inclining = inclined(calm.map(_ => 30))
  expect send(edit inclining, "FINISH") == calm_result
}

test "free surfaces, trim and list all go into the center of gravity" {
  var inclining = inclined(calm)
  send_all(edit inclining, ["TANK fuel 40 10 0 1 147.6", "AFLOAT 2.1 1.9 1.025 -0.5"])
  found = inclining.finish()
  expect found.free_surface_correction == 0.1
  expect found.tested == Load { mass: 1476, lcg: 29.5, tcg: -0.022, vcg: 4.4 }
  expect found.empty == Load { mass: 1400, lcg: 29.998, tcg: -0.023, vcg: 4.474 }
}

test "figures that lead to no ship get no result, and can still be corrected" {
  var inclining = inclined(calm)
  send_all(edit inclining, ["REMOVE ballast 1500 30 0 1"])
  expect send(edit inclining, "FINISH")
    == "ERR implausible the survey leaves an empty ship of -60.000 t"

  send_all(edit inclining, [
    "DROP ITEM ballast",
    "TANK t 1 1 1 1 1000000",
    "TANK u 1 1 1 1 1000000",
  ])
  expect send(edit inclining, "FINISH")
    .starts_with("ERR implausible these figures lead to 1355.014 m")

  send_all(edit inclining, ["DROP ITEM t", "DROP ITEM u"])
  expect send(edit inclining, "FINISH") == calm_result
}

test "nothing changes once the result is issued" {
  var inclining = inclined(calm)
  _ = inclining.finish()
  for line in [
    "HULL 61 12 1",
    "ROW 3 2214 5.5 30 30 36.9",
    "DROP ROW 2",
    "AFLOAT 2 2 1 0",
    "ADD mast 1 1 1 1",
    "DROP ITEM staging",
    "SURVEYED",
    "WEIGHT e 1 1 1 1",
    "DROP WEIGHT a",
    "PENDULUM aft 3",
    "DROP PENDULUM aft",
    "TOLERANCE 5",
    "BEGIN",
    "MOVE a -5 5",
    "READ 18 500 300",
    "STRIKE 1 oops",
    "FINISH",
  ] {
    expect send(edit inclining, line).starts_with("ERR late")
  }
}
