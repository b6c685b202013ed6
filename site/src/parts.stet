// Small views that several screens use.
import icons { Icon }
import time { Date }
import ../../share/payments { Move }
import ../../share/wording

pub view MoveBadge(move: Move) { <span class="badge {move.tone}">{move.label}</span> }

// A date, with how near it is.
pub view Deadline(deadline: Date, today: Date) {
  live days_left = time.days_between(today, deadline)

  <div class="two-lines">
    <span>{wording.day(deadline)}</span>
    <small class="due" class.danger={@days_left < 0} class.warning={0 <= @days_left <= 3}>
      {wording.due(@days_left)}
    </small>
  </div>
}

// Says whose move it is, or with none, that the case has closed.
pub view Banner(move: Move?, title: Str, children: view()) {
  <div class="banner {move?.name else "closed"}" role="status">
    match move {
      some(:employee) => <Icon name={icons.user_pen}/>
      some(:payroll) => <Icon name={icons.send}/>
      some(:fund) => <Icon name={icons.hourglass}/>
      none => <Icon name={icons.circle_check_big}/>
    }
    <div class="stack">
      <h2>{title}</h2>
      children()
    </div>
  </div>
}

pub view DownloadLink() {
  <a class="button ghost" href="/returned-super.csv" rel="external" download>
    <Icon name={icons.download}/>"Download all amounts"
  </a>
}
