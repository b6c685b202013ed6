// Keeps track of which fund details a clerk knows of, for as long as the case is on their screen.
// `calls.deciding_on` isn't enough for a resend: it forgets a change after ten minutes, and takes
// one that arrives with the answer to any save for the clerk's own.
import calls { Seen }
import ../../src/revisions { TimesGiven }
import ../../src/standing { Standing }

// Which details a case has got to, and whether those have been turned down or withdrawn.
data Stage { given: TimesGiven, is_gone: Bool = false }

fn stage_of(current: Standing) -> Stage {
  given = current.revision.given
  match current.latest {
    // A case's first details replace nothing, so it's already at the stage that they'll bring.
    :none_yet => Stage { given: given + 1 }
    :given(_) => Stage { given }
    :turned_down(_) | :withdrawn => Stage { given, is_gone: true }
  }
}

// A clerk's own change only moves this on if they knew of the last. `shown` is what their screen
// had when they pressed.
pub helper details_watch(current: Standing) {
  var known = stage_of(current)

  // allow(unchecked-edit): it doesn't follow the query, so the server refuses it after any change.
  pub live seen = Seen.of(@known.given)
  pub live is_behind = @known != stage_of(current)

  pub fn tell_of(shown: Standing) { @known = stage_of(shown) }

  pub fn note_entry(shown: Standing) {
    if @known == stage_of(shown) { @known = Stage { given: shown.revision.given + 1 } }
  }

  // The clerk has turned the details down, or withdrawn them.
  pub fn note_removal(shown: Standing) {
    if @known == stage_of(shown) and shown.latest is :given(_) { @known.is_gone = true }
  }

  // A take-back or a strike-out may have withdrawn them, which only the case after it can show.
  pub fn note_undo(shown: Standing, after: Standing) {
    if after.latest is not :given(_) { note_removal(shown) }
  }
}
