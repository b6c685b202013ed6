// Small views that several screens use.
import time { Date }
import ../../share/payments { Move }
import ../../share/wording

pub view MoveBadge(move: Move) { <span class="badge {move.tone}">{move.label}</span> }

// A date, with how near it is.
pub view Deadline(deadline: Date, today: Date) {
  live days_left = time.days_between(today, deadline)

  <div class="two-lines">
    <span>{wording.day(deadline)}</span>
    <small class="due" class.danger={@days_left < 0} class.warning={0 <= @days_left <= 3}>
      {wording.due(@days_left)}
    </small>
  </div>
}
