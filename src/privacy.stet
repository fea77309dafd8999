// Proves that nobody sees or changes a test without its key. Nothing calls this code.
import sha256
import ./outcome { Outcome }
import ./protocol { Answer, Command }
import ./refusal { Refusal }
import ./replies { View }
import ./state { Access, State, TestId }
import ./units { Label }

// A case for each function of replies.stet that takes the State. Add one for each new one there.
pub type Use =
  | start(ship: Label)
  | apply(Command, shown: Outcome?)
  | preview
  | show(View)
  | prompt(shown: Outcome?)
  | prompt_with_none_open

type Reply = answered(Answer) | previewed(Outcome) | prompted(Text) | refused(Refusal)

fn reply_to(edit saved: State, key: Str, use: Use) -> Reply {
  match use {
    :start(ship) => :answered(replies.start(edit saved, key, ship))
    :apply(command, shown) => :answered(replies.apply(edit saved, Access(key), command, shown))
    :preview => :previewed(replies.preview(saved, Access(key)))
    :show(view) => :answered(replies.show(saved, Access(key), view))
    :prompt(shown) => :prompted(replies.prompt(saved, Access(key), shown))
    :prompt_with_none_open => :prompted(replies.prompt(saved, none, none))
  } catch refusal {
    :refused(refusal)
  }
}

// Take two servers that have the same test under my key, or have none, and that differ in any other
// way. They give me the same reply or refusal, and still have the same test under my key.
pub fn no_reply_depends_on_another_test(
  edit first: State,
  edit second: State,
  key: Str,
  use: Use,
) -> ProofOnly<Bool> fails nothing {
  claim result

  mine = sha256.sha256(key)
  spec were_alike = identical(first.stored(mine), second.stored(mine))
  first_reply = reply_to(edit first, key, use)
  second_reply = reply_to(edit second, key, use)
  proof_only(
    not were_alike
      or (identical(first_reply, second_reply)
        and identical(first.stored(mine), second.stored(mine)))
  )
}

// Whatever I do with my key, no test is made, changed or removed under any other.
pub fn no_other_test_changes(
  edit saved: State,
  key: Str,
  use: Use,
  other: TestId,
) -> ProofOnly<Bool> fails nothing {
  claim result

  spec before = saved.stored(other)
  _ = reply_to(edit saved, key, use)
  proof_only(other == sha256.sha256(key) or identical(saved.stored(other), before))
}
