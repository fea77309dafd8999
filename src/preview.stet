// Proves that FINISH issues what PREVIEW showed. Nothing calls this code.
import ./replies
import ./report
import ./state { Access, State }

// With nothing changed in between, FINISH is accepted just when PREVIEW was, and the result that it
// stores is the one that was shown.
pub fn finish_issues_the_preview(edit saved: State, access: Access) -> ProofOnly<Bool>
    fails nothing {
  claim result

  shown = some(replies.show(saved, access, :preview)) catch _ { none }
  issued = some(replies.apply(edit saved, access, :finish)) catch _ { none }
  proof_only(
    match (shown, issued) {
      (some(preview), some(_)) => saved.stored(access.id)?.stage is some(:finished(figures))
        and preview == report.preview(figures)
      else => shown is none and issued is none
    }
  )
}
