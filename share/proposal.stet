// What a request's author enters on its forms.
import time { Date }
import ./town { Stretch }

pub type Note = Text where it.char_count() <= 500, "Keep the note to 500 characters."

// The part of a request that its author can change.
pub data Proposal { stretch: Stretch, starts_on: Date, note: Note }

// A proposal while it's being changed. Make one with `Revision(saved)` and read it with `proposal`.
//
// A form takes in another screen's save a field at a time, so editing `stretch` in place could
// leave one choice's street with another's numbers. The form therefore never edits `stretch`, which
// is only there so that Save is refused once if that has changed. What the author picks goes in
// `picked`, which is never in the saved value, so no other screen's change reaches it.
pub data Revision { stretch: Stretch, starts_on: Date, note: Note, picked: Stretch? = none }

pub fn Revision.new(saved: Proposal) -> Revision {
  Revision { stretch: saved.stretch, starts_on: saved.starts_on, note: saved.note }
}

pub fn Revision.proposal(self) -> Proposal {
  Proposal { stretch: @picked else @stretch, starts_on: @starts_on, note: @note }
}
