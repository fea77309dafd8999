// Carries out a command on a draft of one test. The draft is discarded if the command is refused.
import ./deck
import ./fit
import ./inclining { Inclining, is_abandonment, may_become }
import ./logbook { Logbook, Reason }
import ./outcome { Outcome }
import ./protocol { Answer, Command }
import ./report
import ./units { to_tonne_metres }

pub fn run(edit inclining: Inclining, command: Command, shown: Outcome?) -> Answer {
  claim may_become(old inclining, inclining)
  claim if succeeds { old inclining.stage is not :finished(_) }

  // The move on record is the one that was asked for, and no other command records one. Only
  // ABANDON ends a run, which keeps its remark.
  claim if succeeds and command is :move(weight, from, to) {
    inclining.deck.moves.last() is some(move)
      and (move.weight, move.from, move.to) == (weight, from, to)
      and deck.is_one_move(old inclining.deck, inclining.deck, move)
  } else if succeeds and command is :abandon(remark) {
    is_abandonment(old inclining, inclining) and inclining.abandoned.last()?.remark == remark
  } else {
    inclining.deck.moves == old inclining.deck.moves
      and inclining.abandoned == old inclining.abandoned
  }

  // Only AFLOAT gives fresh drafts, and only SURVEYED completes the survey.
  claim if old inclining.has_stale_drafts and not inclining.has_stale_drafts {
    command is :afloat(waterline) and inclining.hull.waterline == waterline
  }

  claim if inclining.survey.is_complete { old inclining.survey.is_complete or command is :surveyed }

  // A reading has the marks that were sent, and a struck one has the remark.
  claim if succeeds and command is :read(_, marks) {
    inclining.logbook.readings.get(old inclining.logbook.readings.size) is some(taken)
      and taken.marks == marks
      and taken.arrangement == inclining.deck.weights.map(weight => weight.at)
  }

  claim if succeeds and command is :strike(step, remark) {
    any struck in inclining.logbook.readings {
      struck.step == step and struck.rejection == some(Reason { cause: :struck, detail: remark })
    }
  }

  // Only FINISH issues a result, and its reply has that result's figures.
  claim if succeeds and inclining.stage is :finished(issued) {
    command is :finish and result == Answer(issued.summary())
  }

  // FINISH is accepted just when a preview would be, and wouldn't differ from any that was shown.
  // It issues the same figures.
  claim if command is :finish {
    match (some((old inclining).preview()) catch _ { none }) {
      some(figures) if shown is none or shown == figures =>
        succeeds and inclining.stage == :finished(figures)
      else => fails
    }
  }

  match command {
    :hull(particulars) => {
      inclining.set_particulars(particulars)
      Answer("the hull is {particulars.length} m by {particulars.breadth} m")
    }
    :row(row) => {
      inclining.hull_to_edit().add_row(row)
      Answer("the table has {inclining.hull.rows.size.with_noun("row", "rows")}")
    }
    :drop_row(draft) => {
      inclining.hull_to_edit().drop_row(draft)
      Answer("dropped the row for {draft} m")
    }
    :afloat(waterline) => {
      flotation = inclining.set_waterline(waterline)
      Answer("she displaces {flotation.displacement} t at a draft of {flotation.draft} m")
    }
    :item(item) => {
      inclining.add_item(item)
      Answer("{item.name} is in the survey")
    }
    :drop_item(name) => {
      inclining.survey_to_edit().drop(name)
      Answer("dropped {name} from the survey")
    }
    :surveyed => {
      inclining.survey_to_edit().complete()
      Answer("the survey has {inclining.survey.items.size.with_noun("item", "items")}")
    }
    :weight(name, start) => {
      inclining.change_weights(:add(name, start))
      Answer("{name} starts at {start.tcg} m")
    }
    :drop_weight(name) => {
      inclining.change_weights(:drop(name))
      Answer("dropped the weight {name}")
    }
    :pendulum(pendulum) => {
      inclining.hang_pendulum(pendulum)
      Answer("{pendulum.name} is {pendulum.length} m long")
    }
    :drop_pendulum(name) => {
      inclining.drop_pendulum(name)
      Answer("dropped the pendulum {name}")
    }
    :tolerance(tolerance) => {
      inclining.set_tolerance(tolerance)
      Answer("a mark may be {tolerance} mm off the line")
    }
    :begin => {
      inclining.begin()
      Answer("the moves have begun")
    }
    :move(weight, from, to) => {
      step = inclining.next_step()
      inclining.move_weight(weight, from, to)
      moment = to_tonne_metres(inclining.deck.moment())
      Answer("step {step}: {weight} stands at {to} m; the shifted moment is {moment} t.m")
    }
    :read(step, marks) => {
      before = inclining.logbook
      inclining.read(step, marks)
      Answer { summary: "reading {step} is recorded", details: findings(before, inclining.logbook) }
    }
    :strike(step, remark) => {
      before = inclining.logbook
      inclining.strike(step, remark)
      Answer { summary: "reading {step} is struck", details: findings(before, inclining.logbook) }
    }
    :abandon(remark) => {
      inclining.abandon(remark)
      Answer("run {inclining.abandoned.size} is abandoned")
    }
    :finish => Answer(inclining.finish(shown).summary())
  }
}

// Tells of each reading that has just been rejected, and of any doubt about the rest.
fn findings(before: Logbook, after: Logbook) -> List<Text> {
  var lines = List<Text>()
  for i, reading in after.readings {
    was_rejected = before.readings.get(i) is some(earlier) and not earlier.counts()
    if reading.rejection is some(reason) and not was_rejected {
      lines.push(report.rejection(reading, reason))
    }
  }

  if not fit.is_straight(after.counted(), after.tolerance) {
    lines.push("the readings aren't on one line, and it's too soon to tell which is wrong")
  }

  lines
}
