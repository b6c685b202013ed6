// A case's history, and the form that adds a note to it.
import icons { Icon }
import locale
import ../../src/cases { ShownEntry }
import ../../src/history { Kind }
import ../../src/reminders

pub view HistoryList(id: Text, entries: List<ShownEntry>) {
  <aside class="stack" aria-label="History">
    <hgroup><h2>"History"</h2><p>"Only payroll sees this."</p></hgroup>
    <form
      on.submit={
        await Server.reminders.add_note(id, form)
        form.reset()
      }
    >
      <div>
        <textarea name="note" aria-label="Note" placeholder="Write a note" required></textarea>
      </div>
      <button class="small">"Add note"</button>
    </form>
    <ol>
      // They're counted from the oldest, so that a new entry doesn't change the others' keys.
      for i, entry in entries key entries.size - i {
        <li>
          <span class="mark"><KindIcon kind={entry.kind}/></span>
          <div>
            <p>{entry.text}</p>
            if not entry.note.is_blank() { <blockquote>{entry.note.trim()}</blockquote> }
            <small>"{entry.author} · {locale.date_time(entry.at, zone: "Australia/Sydney")}"</small>
          </div>
        </li>
      }
    </ol>
  </aside>
}

view KindIcon(kind: Kind) {
  match kind {
    :returned => <Icon name={icons.undo_2} class="danger"/>
    :corrected => <Icon name={icons.user_pen}/>
    :resent => <Icon name={icons.send}/>
    :accepted => <Icon name={icons.check} class="success"/>
    :reminded(_) => <Icon name={icons.bell}/>
    :amended => <Icon name={icons.pencil}/>
    :noted => <Icon name={icons.sticky_note}/>
  }
}
