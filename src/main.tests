// The whole server, against a model. Its other tests are in talk.tests, privacy.tests,
// previews.tests, races.tests and crashes.tests.
import server/scenarios { power_loss, start }
import ./guide
import ./helpers/barge { prepared_lines }
import ./helpers/client { begin_test, connect, exchange, report_of }
import ./helpers/dialogue
import ./inclining { Inclining }
import ./protocol { Answer }
import ./report

with scenarios

// Runs the real main on a simulated network, disk and clock.
pub fn with_server(scenario: fn()) {
  scenarios.run(main, settings: ["--listen", "127.0.0.1:8090"], scenario)
}

// ## Against tests that are kept apart

type Person = ann | bo | cy

table Line | text: Str {
  out      | "MOVE a -5 5"
  back     | "MOVE a 5 -5"
  read_2   | "READ 2 500 300"
  read_3   | "READ 3 600 380"
  strike   | "STRIKE 1 a tug went by"
  hull     | "HULL 61 13 1.025"
  item     | "REMOVE ladder 0.1 3 0 4"
  abandon  | "ABANDON rain"
  surveyed | "SURVEYED"
  afloat   | "AFLOAT 2 2 1.025 0"
  begin    | "BEGIN"
  finish   | "FINISH"
}

type Request = new | open(u8) | open_near_miss(u8) | command(Line) | deck | preview | report
type Event = request(Person, Request) | power_loss
type Events = List<Event> where it.size <= 24

// Each test is a value of its own, so a reply that's worked out from one can't depend on another.
data Kept { key: Text, inclining: Inclining }
data Model { tests: List<Kept>, opened: [Int?; 3] }

// Sends the request, and expects just the reply that the person's own test gives.
fn Model.ask(edit self, person: Person, request: Request) {
  who = Int(person)
  (reply, expected) = match request {
    :new => {
      ship = "Hull {@tests.size}"
      started = exchange(person.name, "NEW {ship}")
      key = started.words().get(1) else panic("no key")
      expect key.size == 32 and @tests.all(kept => kept.key != key)
      @opened[who] = @tests.size
      @tests.push(Kept { key, inclining: Inclining(ship) })
      (started, "OK {key} is the key to the test of {ship}; keep it\n")
    }
    :open(which) => {
      index = Int(which) % @tests.size
      @opened[who] = index
      kept = @tests[index]
      (exchange(person.name, "OPEN {kept.key}"), "OK opened the test of {kept.inclining.ship}\n")
    }
    :open_near_miss(which) => {
      key = @tests[Int(which) % @tests.size].key
      @opened[who] = none
      wrong = key[..31] + if key.ends_with("0") { "1" } else { "0" }
      (exchange(person.name, "OPEN {wrong}"), "ERR missing no test has that key\n")
    }
    :command(line) => (exchange(person.name, line.text), @reply_to(who, line.text))
    :deck => (exchange(person.name, "DECK"), @reply_to(who, "DECK"))
    :preview => (exchange(person.name, "PREVIEW"), @reply_to(who, "PREVIEW"))
    :report => (exchange(person.name, "REPORT"), @reply_to(who, "REPORT"))
  }

  prompt = @opened[who].map(index => guide.prompt(@tests[index].inclining, shown: none))
  expect reply == "{expected}NEXT {prompt else guide.no_test_open}\n"
}

fn Model.reply_to(edit self, who: Int, line: Str) -> Text {
  index = @opened[who] else return "ERR early start a NEW test or OPEN one first\n"
  edit own = @tests[index].inclining
  match line {
    "DECK" => protocol.ok(Answer { summary: "test weights", details: report.weights(own.deck) })
    "REPORT" => report_of(own)
    else => dialogue.send(edit own, line) + "\n"
  }
}

test "whatever the others do, each person gets the replies that their own test gives" (
  events: Events,
) {
  with_server(() => {
    begun = dialogue.after(prepared_lines + ["BEGIN", "READ 1 500 300"])
    tests = ["ann", "bo"].map(owner => Kept { key: begin_test(owner), inclining: begun })
    var model = Model { tests, opened: [0, 1, none] }
    connect("cy")

    for event in events {
      match event {
        :request(person, request) => model.ask(person, request)
        :power_loss => {
          power_loss()
          start([])
          model.opened = [none, none, none]
          for person in Person.all {
            scenarios.close(person.name)
            connect(person.name)
          }
        }
      }
    }

    for index in 0..model.tests.size {
      model.ask(:cy, :open(u8(index)))
      model.ask(:cy, :report)
    }
  })
}
