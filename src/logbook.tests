import ./helpers/barge { prepared_lines }
import ./helpers/dialogue { after, send, send_all }

test "a reading has the next step's number, and a mark for each pendulum" {
  var inclining = after(prepared_lines + ["BEGIN"])
  expect send(edit inclining, "MOVE a -5 5") == "ERR early READ the pendulums before the first move"
  expect send(edit inclining, "READ 1 500") == "ERR usage write READ 1 <fore> <aft>"
  expect send(edit inclining, "READ 500 300") == "ERR stale the next step is 1"
  expect send(edit inclining, "READ 1 500 300.5") == "OK reading 1 is recorded"
  expect send(edit inclining, "READ 1 500 300.5") == "ERR stale the next step is 2"
}

test "a struck reading keeps its first reason" {
  var inclining = after(prepared_lines + ["BEGIN", "READ 1 500 300", "MOVE a -5 5"])
  expect send(edit inclining, "STRIKE 1 a tug went by")
    == "OK reading 1 is struck\n  reading 1 is rejected; struck by the architect: a tug went by"
  expect send(edit inclining, "STRIKE 1 no reason")
    == "ERR late reading 1 has already been rejected"
  expect send(edit inclining, "STRIKE 2 no reason") == "ERR missing step 2 isn't a reading"
  expect inclining.logbook.readings.map(reading => reading.rejection)
    == [some(Reason { cause: :struck, detail: "a tug went by" })]
}

test "only a later reading with every weight in the same place is a repeat" {
  var inclining =
    after(prepared_lines + ["BEGIN", "READ 1 500 300", "READ 2 500 300", "STRIKE 2 gust"])
  expect inclining.logbook.awaiting_repeat().size == 1

  // These two moves cancel out, but they leave another arrangement.
  send_all(edit inclining, ["MOVE a -5 5", "MOVE c 5 -5", "READ 5 500 300"])
  expect inclining.logbook.awaiting_repeat().size == 1

  send_all(edit inclining, ["MOVE a 5 -5", "MOVE c -5 5", "READ 8 500 300"])
  expect inclining.logbook.awaiting_repeat().is_empty()

  send_all(edit inclining, ["STRIKE 8 another gust"])
  expect inclining.logbook.awaiting_repeat().map(reading => reading.step) == [2, 8]
}

test "a pendulum that's taken down before BEGIN isn't read" {
  var inclining = after(prepared_lines + ["DROP PENDULUM Fore"])
  expect send(edit inclining, "DROP PENDULUM fore") == "ERR missing there's no pendulum called fore"
  send_all(edit inclining, ["BEGIN"])
  expect send(edit inclining, "READ 1 500 300") == "ERR usage write READ 1 <aft>"
}

test "a hull can't be too narrow for where a weight stood at a reading, rejected or not" {
  var inclining = after(
    prepared_lines + ["BEGIN", "READ 1 500 300", "MOVE a -5 6", "READ 3 610 388", "MOVE a 6 -5"]
  )
  if each(false, true) { send_all(edit inclining, ["STRIKE 3 gust"]) }
  expect send(edit inclining, "HULL 60 11.999 1.025")
    == "ERR implausible 6.000 m is over the side of a hull that's 11.999 m wide"
  send_all(edit inclining, ["HULL 61 12 1.025"])
}
