// The stored tests, and the rules that every change to them has to follow.
import sha256
import server/saved_state
import server/store
import ./inclining { Inclining, may_become }
import ./refusal { Refusal }

// A test is stored under its key's hash, so that a copy of the data opens no test on the server.
pub type TestId = [u8; 32]

// The right to see and change one test. Other modules can only get one from that test's key, and
// can't reach a test in any other way.
pub type Access { pub readonly id: TestId }

pub fn Access.new(key: Str) -> Access { Access { id: sha256.sha256(key) } }

pub type State { tests: store.Table<TestId, Inclining> = store.Table() }

pub State is store.Tables

pub const database = saved_state.Database<State>.new()

pub State is saved_state.Stored {
  // This runs after every change, and nothing is saved if a rule is broken.
  fn rules(before: State, after: State, edit tx: saved_state.Tx) {
    are_kept = after.tests.all_changes(before.tests, (_, _, now) => now is not none)
    kept_are_kept = tx.keeps_rule("a test is never removed", are_kept)
    proved require kept_are_kept

    are_final = after.tests.all_old_rows(before.tests, earlier => earlier.stage is not :finished(_))
    kept_are_final = tx.keeps_rule("a finished test never changes", are_final)
    proved require kept_are_final

    // This one is proved, and never runs. Only the tests that break a rule on purpose skip it.
    if not tx.skips_proof {
      proved require every id: TestId {
        match (before.stored(id), after.stored(id)) {
          (some(earlier), some(now)) => identical(earlier, now) or may_become(earlier, now)
          (none, some(now)) => now.stage is :preparing
            and now.deck.weights.is_empty()
            and now.logbook.readings.is_empty()
            and now.abandoned.is_empty()
          (earlier, none) => earlier is none
        }
      }
    }
  }
}

pub spec fn State.stored(self, id: TestId) -> Inclining? { @tests.row(id) }

pub fn State.add(edit self, access: Access, inclining: Inclining) {
  @tests.insert(access.id, inclining)
}

pub fn State.find(self, access: Access) -> Inclining {
  @tests.get(access.id) else fail Refusal(:missing, "no test has that key")
}

pub fn State.replace(edit self, access: Access, take inclining: Inclining) {
  @tests.put(access.id, inclining)
}
