import ./helpers/barge { calm, inclined, prepared_lines, steady_run }
import ./helpers/dialogue { after, send, send_all }
import ./helpers/example

test "the moves begin only when everything is prepared" {
  for (left_out, reply) in [
    ("AFLOAT", "enter the drafts with AFLOAT first"),
    ("SURVEYED", "end the survey with SURVEYED first"),
    ("WEIGHT", "enter a WEIGHT first"),
    ("PENDULUM", "enter a PENDULUM first"),
  ] {
    var inclining = after(prepared_lines.filter(line => not line.starts_with(left_out)))
    expect send(edit inclining, "BEGIN") == "ERR early {reply}"
    expect send(edit inclining, "MOVE a -5 5") == "ERR early BEGIN the moves first"
  }
}

test "once the moves have begun, the weights and the set of pendulums are fixed" {
  var inclining = after(prepared_lines + ["BEGIN"])
  for line in [
    "BEGIN", "WEIGHT e 1 30 0 4", "DROP WEIGHT a", "PENDULUM mid 3", "DROP PENDULUM aft",
    "TOLERANCE 9",
  ] {
    expect send(edit inclining, line).starts_with("ERR late")
  }

  for line in ["PENDULUM aft 4.1", "AFLOAT 2.1 2 1.02 0", "REMOVE ladder 0.1 3 0 4"] {
    expect send(edit inclining, line).starts_with("OK")
  }
}

// ## PREVIEW

test "a preview shows up a pendulum's wrong length in time to correct it" {
  var inclining = after(example.lines_with_fore_alone("4"))
  wrong = send(edit inclining, "PREVIEW").lines().map(line => copy line)
  expect wrong[0].ends_with("VCG 5.011 m") and wrong[1].contains("GM 2.000 m")

  send_all(edit inclining, ["PENDULUM fore 5"])
  right = send(edit inclining, "PREVIEW").lines().map(line => copy line)
  expect right[0].ends_with("VCG 4.484 m") and right[1].contains("GM 2.500 m")
  expect send(edit inclining, "FINISH")
    == "OK the empty ship weighs 1402.000 t; LCG 30.261 m, TCG 0.009 m, VCG 4.484 m"
}

test "there's no preview before BEGIN or between runs, and a later run's has only its own readings" {
  (entries, run) = example.split_at("BEGIN")
  var inclining = after(entries)
  expect send(edit inclining, "PREVIEW") == "ERR early BEGIN the moves first"

  send_all(edit inclining, run)
  for line in ["ABANDON a barge was alongside", "SURVEYED", example.drafts] {
    send_all(edit inclining, [line])
    expect send(edit inclining, "PREVIEW") == "ERR early BEGIN the moves first"
  }

  send_all(edit inclining, ["BEGIN"])
  steady_run(edit inclining)
  expect send(edit inclining, "PREVIEW").lines()[0]
    == "OK preview, not issued: the empty ship weighs 1402.000 t; LCG 30.261 m, TCG 0.009 m, "
      + "VCG 4.484 m"
}

test "there's no preview at any point of the example before its last reading" {
  var inclining = Inclining("Barge")
  for line in example.lines() {
    expect send(edit inclining, "PREVIEW").starts_with("ERR early")
    send_all(edit inclining, [line])
  }

  expect send(edit inclining, "PREVIEW").starts_with("OK")
}

fn expect_no_preview(take inclining: Inclining, lines: [Text], refusal: Str) {
  send_all(edit inclining, lines)
  reply = send(edit inclining, "PREVIEW")
  expect reply.starts_with(refusal) and reply == send(edit inclining, "FINISH")
}

test "a preview gives away no figures that FINISH would refuse, and says why" {
  expect_no_preview(inclined(calm[..5]), [], "ERR early no counted reading has every pendulum")
  expect_no_preview(
    example.through("READ 19"),
    ["MOVE a -5 5"],
    "ERR early the weights aren't all back",
  )
  expect_no_preview(
    example.through("READ 19"),
    ["STRIKE 5 a tug"],
    "ERR early reading 5 was rejected",
  )
  expect_no_preview(
    example.through("READ 19"),
    ["PENDULUM aft 4.4"],
    "ERR early the pendulums show",
  )
  expect_no_preview(
    inclined([0, 31, -17, -45, 22, 60, 9, -38, -11]),
    [],
    "ERR early the readings aren't on one line",
  )
  expect_no_preview(
    example.with_a_and_c("7.38", "7.38"),
    example.one_tilt_each_way("580 364", "420 236"),
    "ERR early no counted reading checks",
  )
  expect_no_preview(
    after(example.lines_with_fore_alone("50")),
    [],
    "ERR implausible the center of gravity is outside the hull",
  )
}
