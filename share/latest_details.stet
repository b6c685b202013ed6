// What has become of the last details that were given in a case, as it's shown.
import time { Date }
import ./funds { Details }

// Details are only proven by a payment that goes through.
pub table Proof | label: Str            | tone: Literal {
  untried       | "Not tried yet"       | "primary"
  on_trial      | "Waiting on the fund" | "hue-1"
  proven        | "Proven"              | "success"
  bounced       | "Came back too"       | "danger"
}

pub data ShownCorrection {
  details: Details,
  given_on: Date,
  is_from_payroll: Bool,
  carried_from: Date?,
  proof: Proof,
}

pub type LatestDetails =
  | none_yet
  | given(ShownCorrection)  // They're still shown if they've bounced since.
  | turned_down(objection: Text)
  | withdrawn  // This hides any objection too.

pub fn LatestDetails.correction(self) -> ShownCorrection? {
  if self is :given(correction) { correction } else { none }
}

pub fn LatestDetails.details(self) -> Details? { @correction()?.details }
