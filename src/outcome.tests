import ./helpers/barge { calm, calm_result, inclined }
import ./helpers/dialogue { after, next_prompt, send, send_all }
import ./helpers/example

test "the barge's result is the one worked out by hand" {
  var inclining = inclined(calm)
  expect send(edit inclining, "FINISH") == calm_result
  expect inclining.stage is :finished(Outcome { gm: 2.5, tested: Load { vcg: 4.5, .. }, .. })
}

test "a steady wind throughout makes no difference" {
  var inclining = inclined(calm.map(_ => 30))
  expect send(edit inclining, "FINISH") == calm_result
}

test "free surfaces, trim and list all go into the center of gravity" {
  var inclining = inclined(calm)
  send_all(edit inclining, ["TANK fuel 40 10 0 1 147.6", "AFLOAT 2.1 1.9 1.025 -0.5"])
  found = inclining.finish(shown: none)
  expect found.free_surface_correction == 0.1
  expect found.tested == Load { mass: 1476, lcg: 29.5, tcg: -0.022, vcg: 4.4 }
  expect found.empty == Load { mass: 1400, lcg: 29.998, tcg: -0.023, vcg: 4.474 }
}

test "figures that lead to no ship get no result, and can still be corrected" {
  var inclining = inclined(calm)
  send_all(edit inclining, ["REMOVE ballast 1500 30 0 1"])
  expect send(edit inclining, "FINISH")
    == "ERR implausible the survey leaves an empty ship of -60.000 t"

  send_all(edit inclining, [
    "DROP ITEM ballast",
    "TANK t 1 1 1 1 1000000",
    "TANK u 1 1 1 1 1000000",
  ])
  expect send(edit inclining, "FINISH")
    .starts_with("ERR implausible these figures lead to 1355.014 m")

  send_all(edit inclining, ["DROP ITEM t", "DROP ITEM u"])
  expect send(edit inclining, "FINISH") == calm_result
}

test "nothing changes once the result is issued" {
  var inclining = inclined(calm)
  _ = inclining.finish(shown: none)
  for line in [
    "HULL 61 12 1",
    "ROW 3 2214 5.5 30 30 36.9",
    "DROP ROW 2",
    "AFLOAT 2 2 1 0",
    "ADD mast 1 1 1 1",
    "DROP ITEM staging",
    "SURVEYED",
    "WEIGHT e 1 1 1 1",
    "DROP WEIGHT a",
    "PENDULUM aft 3",
    "DROP PENDULUM aft",
    "TOLERANCE 5",
    "BEGIN",
    "MOVE a -5 5",
    "READ 18 500 300",
    "STRIKE 1 oops",
    "FINISH",
  ] {
    expect send(edit inclining, line).starts_with("ERR late")
  }
}

// ## A center outside the hull

test "a lone pendulum that's typed as 50 m for 5 m gets no result until it's corrected" {
  var inclining = after(example.lines_with_fore_alone("50"))
  reason = "the center of gravity is outside the hull: the empty ship's VCG is -19.203 m, "
    + "and the tested ship's VCG is -18.100 m"
  expect next_prompt(inclining) == "REPORT to find the figure to correct, since {reason}"
  expect send(edit inclining, "FINISH") == "ERR implausible {reason}"

  send_all(edit inclining, ["PENDULUM fore 5"])
  expect send(edit inclining, "FINISH")
    == "OK the empty ship weighs 1402.000 t; LCG 30.261 m, TCG 0.009 m, VCG 4.484 m"
}

test "a center right on the edge of the hull is inside, and a millimetre further isn't" {
  (on_edge, printed, beyond, named) = each(
    ("30 11.991 5", "TCG 6.000 m", "30 11.993 5", "TCG is 6.001 m"),
    ("30 -12.009 5", "TCG -6.000 m", "30 -12.011 5", "TCG is -6.001 m"),
    ("89.739 0 5", "LCG 60.000 m", "89.741 0 5", "LCG is 60.001 m"),
    ("-30.261 0 5", "LCG 0.000 m", "-30.263 0 5", "LCG is -0.001 m"),
    ("30 0 -4.482", "VCG 0.000 m", "30 0 -4.484", "VCG is -0.001 m"),
  )
  var inside = after(example.lines() + ["ADD w 1402 {on_edge}"])
  reply = send(edit inside, "FINISH")
  expect reply.starts_with("OK the empty ship weighs 2804.000 t") and reply.contains(printed)

  var outside = after(example.lines() + ["ADD w 1402 {beyond}"])
  expect send(edit outside, "FINISH")
    == "ERR implausible the center of gravity is outside the hull: the empty ship's {named}"
  send_all(edit outside, ["DROP ITEM w"])
  expect send(edit outside, "FINISH")
    == "OK the empty ship weighs 1402.000 t; LCG 30.261 m, TCG 0.009 m, VCG 4.482 m"
}

test "the ship as tested has to be inside too, wherever the survey puts the empty ship" {
  (slips, named) = each<(List<Text>, Str)>(
    (["PENDULUM fore 15", "PENDULUM aft 12", "ADD w 1440 30 0 9"], "VCG is -0.500 m"),
    (["HULL 29 12 1.025", "ADD w 1440 10 0 4"], "LCG is 30.000 m"),
  )
  var inclining = inclined(calm)
  send_all(edit inclining, slips)
  expect send(edit inclining, "FINISH")
    == "ERR implausible the center of gravity is outside the hull: the tested ship's {named}"
}

test "a center that's over a kilometre away is named too" {
  (slips, named) = each<(List<Text>, Str)>(
    (["REMOVE w 1439 29.955 0 3"], "VCG is 2133.840 m"),
    (["PENDULUM fore 1000", "PENDULUM aft 800", "TANK t 1 1 1 1 885600"], "VCG is -1093.000 m"),
  )
  var inclining = inclined(calm)
  send_all(edit inclining, slips)
  reply = send(edit inclining, "FINISH")
  expect reply.starts_with("ERR implausible") and reply.contains(named)
}

test "what's early is refused as that, even if the center is outside the hull" {
  var inclining = inclined(calm[..8])
  send_all(edit inclining, ["ADD w 1440 30 20 5"])
  expect send(edit inclining, "FINISH").starts_with("ERR early")
}
