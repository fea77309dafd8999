fn refusal_of(line: [u8]) -> Text {
  _ = parse(line) catch refusal { return refused(refusal).trim_end() }
  "accepted"
}

test "a figure is accepted up to the end of its range, and is never rounded" {
  for (request, lowest, highest, too_low, too_high, too_exact) in [
    ("ADD mast # 1 1 1", "0.001", "1000000", "0", "1000000.001", "1.0001"),
    ("PENDULUM fore #", "0.001", "1000", "0", "1000.001", "1.0001"),
    ("MOVE a 0 #", "-1000", "1000", "-1000.001", "1000.001", "1.0001"),
    ("TANK fuel 1 1 1 1 #", "0", "1000000", "-0.001", "1000000.001", "1.0001"),
    ("HULL 60 12 #", "0.9", "1.3", "0.8999", "1.3001", "1.00001"),
    ("AFLOAT 2 2 1 #", "-10", "10", "-10.01", "10.01", "0.001"),
    ("READ 1 #", "-10000", "10000", "-10000.1", "10000.1", "0.01"),
    ("TOLERANCE #", "0.1", "100", "0", "100.1", "1.01"),
  ] {
    for figure in [lowest, highest] {
      expect refusal_of(request.replace("#", figure)) == "accepted"
    }

    for figure in [too_low, too_high] {
      expect refusal_of(request.replace("#", figure)).starts_with("ERR usage {figure} is outside ")
    }

    expect refusal_of(request.replace("#", too_exact))
      .starts_with("ERR usage {too_exact} isn't a number")
  }
}

test "a reason can't be left out, cut short or made to look like another line of the report" {
  expect refusal_of("STRIKE 3") == "ERR usage write STRIKE <step> <remark>"
  expect parse("STRIKE 3 {"x".repeat(120)}") == :command(:strike(3, "x".repeat(120)))
  expect refusal_of("STRIKE 3 {"x".repeat(121)}").starts_with("ERR usage")
  expect parse("STRIKE 3 a tug\rOK") == :command(:strike(3, "a tug OK"))
  expect refusal_of("STRIKE 3 a tug\u{1b}[2K") == "ERR usage that line has a control character"
}

test "a malformed name, step or line is refused" {
  expect refusal_of("DROP ITEM {each("a/b", "é", "x".repeat(41))}")
    .starts_with("ERR usage a name is")
  expect refusal_of("READ -1 500") == "ERR usage -1 isn't the number of a step"
  expect refusal_of("DROP READING 3").starts_with("ERR usage write DROP ")
  expect refusal_of([0xff]) == "ERR unknown that line isn't UTF-8"
}
