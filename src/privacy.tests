// A test's key. main.tests also shows that nobody's replies depend on anybody else's test.
import server/scenarios { checkpoint, power_loss, set_disk_fault, start }
import ./helpers/client { begin_test, connect, exchange, join_test, send, start_test }
import ./main { with_server }

with scenarios

test "a test opens only with its own key, even after a power failure" {
  with_server(() => {
    petrel = start_test("ann", "MV Petrel")
    tern = start_test("bo", "Tern")
    power_loss()
    start([])

    connect("cy")
    expect send("cy", "OPEN {petrel}") == "OK opened the test of MV Petrel"
    expect send("cy", "open {tern}") == "OK opened the test of Tern"
    expect send("cy", "OPEN {tern[1..]}") == "ERR missing no test has that key"
  })
}

test "there's no report without a key, and a blank line just repeats the prompt" {
  with_server(() => {
    _ = begin_test("ann")
    connect("bo")
    for line in ["REPORT", "DECK", "PREVIEW"] { expect send("bo", line).starts_with("ERR early") }
    expect exchange("ann", "\r") == "OK ready\nNEXT MOVE a -5.000 5.000\n"
  })
}

test "a key is written to neither the disk nor the log" {
  with_server(() => {
    since = checkpoint()
    key = start_test("ann", "MV Petrel")
    join_test("bo", key)
    set_disk_fault(:full)
    expect send("bo", "HULL 60 12 1.025").starts_with("ERR down")

    expect scenarios.count_writes_containing("MV Petrel") > 0 and since.was_logged("can't save")
    expect scenarios.count_writes_containing(key) == 0 and not since.was_logged(key)
  })
}
