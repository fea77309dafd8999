// A run that ended with no result. It's kept for the report, and plays no part in a later run.
import ./deck { Deck }
import ./hull { Waterline }
import ./logbook { Logbook }
import ./units { Label }

// Everything is as it stood at ABANDON.
pub data AbandonedRun { remark: Label, waterline: Waterline, deck: Deck, logbook: Logbook }

pub fn AbandonedRun.steps(self) -> Int { @deck.moves.size + @logbook.readings.size }

pub fn AbandonedRun.has_reading(self, step: Int) -> Bool {
  @logbook.readings.any(reading => reading.step == step)
}
