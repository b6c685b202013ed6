// Mail to an employee about their case. Mail can go astray, so it never has an amount or any fund
// details, and only asks them to sign in.
import error
import json { Json }
import smtp
import time { Date }
import server/backend { Tx }
import server/jobs
import server/mail
import ../share/wording
import ./mail_settings
import ./state { database }

data Notice { employee_id: Text, subject: Text, text: Text }
Notice is Json { is_saved = true }

data Notices {}

Notices is jobs.Queue {
  name = "notices"
  Value = Notice
}

pub fn remind(edit tx: Tx, employee_id: Str, deadline: Date, today: Date) {
  tense = if deadline < today { "was" } else { "is" }
  Notices {}.add(edit tx, employee_id, Notice {
    employee_id,
    subject: "Your super payment came back",
    text: "Your super fund has sent a payment back, and payroll needs your correct fund details to send it again. It {tense} due at your fund by {wording.day(deadline)}.",
  })
}

// Someone could phone payroll in an employee's name to redirect their super, so they're always
// told.
pub fn details_were_entered(edit tx: Tx, employee_id: Str) {
  Notices {}.add(edit tx, employee_id, Notice {
    employee_id,
    subject: "Payroll has entered new fund details for you",
    text: "Your returned super will be sent to the details that payroll has just entered. If you didn't give them any, tell payroll straight away.",
  })
}

// Sends them until the server stops.
pub fn send_queued() {
  Notices {}.run_calls(database, :one_peer, job => send(job.value))
}

// If this fails, it's called again later.
fn send(notice: Notice) {
  member = database.members().get(notice.employee_id) else return
  if member.disabled { return }

  address =
    smtp.Address.parse_international(member.name) else fail jobs.give_up(error.other("bad address"))
  mailer = mail_settings.mailer()
  message = smtp.Mail {
    sender: smtp.Mailbox { name: "Payroll", address: mailer.sender },
    to: [smtp.Mailbox { name: "", address }],
    subject: notice.subject,
    text: "{notice.text}\n\nSign in at {mail_settings.site_url()}\n",
  }

  with mail.Transport = mailer.relay { jobs.require_sent(mail.try_send("", message)) }
}
