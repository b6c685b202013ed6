// Money and dates as Australians write them. The server uses these too, in the history and in mail.
import time { Date }
import ./payments { Dollars, Progress, Terms }

pub fn dollars(amount: Dollars) -> Text {
  require amount >= 0

  "${(amount.units / 100).with_commas()}.{(amount.units % 100).zero_pad(2)}"
}

pub fn day(date: Date) -> Text { "{short_day(date)} {date.year}" }

pub fn short_day(date: Date) -> Text { "{date.day} {time.month_names[date.month - 1][..3]}" }

// Names a payment in a sentence.
pub fn payment(terms: Terms) -> Text { "{dollars(terms.amount)} for {day(terms.payday)}" }

pub const back_after_acceptance = "Came back after acceptance"

pub fn carried_over(accepted_on: Date) -> Text {
  "Carried over from the payment accepted on {day(accepted_on)}"
}

pub fn due(days_left: Int) -> Text {
  match days_left {
    0 => "Due today"
    1 => "Due tomorrow"
    else => if days_left > 0 {
      "In {days_left} days"
    } else {
      "{days_left.abs().with_noun("day", "days")} overdue"
    }
  }
}

// Names the step that brought a resent payment to where it is.
pub table last_step(progress: Progress) -> Str {
  :accepted(_, _) => "acceptance"
  :with_fund(_)   => "resend"
  else            => "latest return"
}
