// The words that differ between a handover and a request for new houses.

pub data Wording {
  verb: Text,          // in the history
  subject: Text,       // of the map
  first_step: Text,    // of the label instructions
  no_receiver: Text,   // on the form
  if_withdrawn: Text,  // before that's confirmed
  withdrawn: Text,     // in place of the figures
}

const handover = Wording {
  verb: "move",
  subject: "The stretch",
  first_step: "Check both frames",
  no_receiver: "No other round has a carrier yet. Ask your supervisor.",
  if_withdrawn: "The addresses stay where they are, and it can't be reopened.",
  withdrawn: "This request was withdrawn, so neither round changes.",
}

const new_houses = Wording {
  verb: "add",
  subject: "The new houses",
  first_step: "Check the frame",
  no_receiver: "No round has a carrier yet.",
  if_withdrawn: "No houses are added, and it can't be reopened.",
  withdrawn: "This request was withdrawn, so no houses are added.",
}

// `giver` is that of a summary, a form's choices or an effect.
pub fn wording_for<Giver>(giver: Giver?) -> Wording {
  if giver is none { new_houses } else { handover }
}
