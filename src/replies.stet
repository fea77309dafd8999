// Everything that the dialogue does with the stored tests. These functions use no network or disk,
// so that privacy.stet can prove that each keeps to one test. A new one that takes the State needs
// a case there.
import ./commands
import ./guide
import ./inclining { Inclining }
import ./outcome { Outcome }
import ./protocol { Answer, Command }
import ./report
import ./state { Access, State }
import ./units { Label }

pub fn start(edit saved: State, key: Str, ship: Label) -> Answer {
  saved.add(Access(key), Inclining(ship))
  Answer("{key} is the key to the test of {ship}; keep it")
}

// `shown` is the figures that this person last saw in a PREVIEW of this test.
pub fn apply(edit saved: State, access: Access, command: Command, shown: Outcome?) -> Answer {
  // Whatever has changed since then, no command issues any other figures.
  claim if succeeds
      and shown is some(seen)
      and saved.stored(access.id)?.stage is some(:finished(issued)) {
    issued == seen and result == Answer(seen.summary())
  }

  var inclining = saved.find(access)
  answer = commands.run(edit inclining, command, shown)
  saved.replace(access, inclining)
  answer
}

pub fn preview(saved: State, access: Access) -> Outcome { saved.find(access).preview() }

pub fn preview_answer(figures: Outcome) -> Answer {
  Answer { summary: "preview, not issued: {figures.summary()}", details: report.results(figures) }
}

// The other ways to look at a test without changing it.
pub type View = opening | deck | report

pub fn show(saved: State, access: Access, view: View) -> Answer {
  // A key always opens its test. The report that it gets has every reason that's stored.
  claim succeeds == (saved.stored(access.id) is not none)
  claim if succeeds and view is :report and saved.stored(access.id) is some(stored) {
    report.gives_every_reason(result.details, stored.logbook)
      and every run in stored.abandoned { report.gives_every_reason(result.details, run.logbook) }
  }

  inclining = saved.find(access)
  match view {
    :opening => Answer("opened the test of {inclining.ship}")
    :deck => Answer { summary: "test weights", details: report.weights(inclining.deck) }
    :report => Answer {
      summary: "inclining test of {inclining.ship}",
      details: report.lines(inclining),
    }
  }
}

pub fn prompt(saved: State, opened: Access?, shown: Outcome?) -> Text {
  access = opened else return guide.no_test_open
  guide.prompt(saved.find(access) catch _ { panic("a test is never removed") }, shown)
}
