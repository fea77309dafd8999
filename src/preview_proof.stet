// Proves that FINISH issues what PREVIEW showed. Nothing calls this code.
import ./replies
import ./state { Access, State }

// With nothing changed in between, FINISH is accepted just when PREVIEW was, and the result that it
// stores is the one that was shown.
pub fn finish_issues_the_preview(edit saved: State, access: Access) -> ProofOnly<Bool>
    fails nothing {
  claim result

  shown = some(replies.preview(saved, access)) catch _ { none }
  issued = some(replies.apply(edit saved, access, :finish, shown)) catch _ { none }
  proof_only(
    match (shown, issued) {
      (some(figures), some(_)) => saved.stored(access.id)?.stage == some(:finished(figures))
      else => shown is none and issued is none
    }
  )
}
