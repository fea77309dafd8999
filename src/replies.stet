// Everything that the dialogue does with the stored tests. These functions use no network or disk,
// so that privacy.stet can prove that each keeps to one test. Give a new one a case there.
import ./commands
import ./guide
import ./inclining { Inclining }
import ./protocol { Answer, Command }
import ./report
import ./state { Access, State }
import ./units { Label }

pub fn start(edit saved: State, key: Str, ship: Label) -> Answer {
  saved.add(Access(key), Inclining(ship))
  Answer("{key} is the key to the test of {ship}; keep it")
}

pub fn apply(edit saved: State, access: Access, command: Command) -> Answer {
  var inclining = saved.find(access)
  answer = commands.run(edit inclining, command)
  saved.replace(access, inclining)
  answer
}

// The ways to look at a test without changing it.
pub type View = opening | deck | preview | report

pub fn show(saved: State, access: Access, view: View) -> Answer {
  // A key always opens its test, though a preview may be refused. The report that it gets has every
  // reason that's stored.
  claim if succeeds { saved.stored(access.id) is not none }
  claim if fails { saved.stored(access.id) is none or view is :preview }
  claim if succeeds and view is :report and saved.stored(access.id) is some(stored) {
    report.gives_every_reason(result.details, stored.logbook)
      and every run in stored.abandoned { report.gives_every_reason(result.details, run.logbook) }
  }

  inclining = saved.find(access)
  match view {
    :opening => Answer("opened the test of {inclining.ship}")
    :deck => Answer { summary: "test weights", details: report.weights(inclining.deck) }
    :preview => report.preview(inclining.preview())
    :report => Answer {
      summary: "inclining test of {inclining.ship}",
      details: report.lines(inclining),
    }
  }
}

pub fn prompt(saved: State, opened: Access?) -> Text {
  access = opened else return guide.no_test_open
  guide.next_step(saved.find(access) catch _ { panic("a test is never removed") })
}
