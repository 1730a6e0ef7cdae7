// How far a request has got, as it's shown. This follows from what's saved and today's date.
pub table Stage   | title: Str               | tone: Literal {
  with_carrier    | "With receiving carrier" | "neutral"
  with_lead       | "With sorting lead"      | "neutral"
  with_supervisor | "With supervisor"        | "neutral"
  needs_date      | "Needs a new date"       | "warning"
  sent_back       | "Sent back"              | "warning"
  approved        | "Approved"               | "success"
  started         | "In effect"              | "success"
  withdrawn       | "Withdrawn"              | "muted"
}

pub fn Stage.is_approved(self) -> Bool { self is :approved | :started }
