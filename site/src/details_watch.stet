// Keeps track of which fund details a clerk knows of, for as long as the case is on their screen.
// `calls.deciding_on` isn't enough for a resend: it forgets a change after ten minutes, and takes
// one that arrives with the answer to any save for the clerk's own.
import calls { Seen }
import ../../src/revisions { TimesGiven }
import ../../src/standing { Standing }

// Which details a case has got to, and whether those have been turned down or withdrawn.
data Stage { given: TimesGiven, is_gone: Bool = false }

// A case's first details replace nothing, so one with none yet is at the same stage as with those.
fn stage_of(current: Standing) -> Stage {
  is_gone = current.objection is not none or current.is_withdrawn
  is_awaiting_first = current.correction is none and not is_gone
  Stage { given: current.revision.given + if is_awaiting_first { 1 } else { 0 }, is_gone }
}

// A clerk's own change only moves this on if they knew of the last. `shown` is what their screen
// had when they pressed.
pub helper details_watch(current: Standing) {
  var known = stage_of(current)

  // allow(unchecked-edit): it doesn't follow the query, so the server refuses it after any change.
  pub live seen = Seen.of(@known.given)
  pub live is_behind = @known != stage_of(current)

  pub fn tell_of(shown: Standing) { @known = stage_of(shown) }

  pub fn note_entry(shown: Standing) {
    if @known == stage_of(shown) { @known = Stage { given: shown.revision.given + 1 } }
  }

  // The clerk has turned the details down, or withdrawn them.
  pub fn note_removal(shown: Standing) {
    if @known == stage_of(shown) and shown.correction is not none { @known.is_gone = true }
  }
}
