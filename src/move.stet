// A request to move a stretch onto a round, as it's saved, and what each action does to it. The
// stretch is another round's, or is of new houses. access.stet says who may take each action.
import time { Date }
import ../share/handover { Placement }
import ../share/proposal { Note, Proposal }
import ../share/round { Round }
import ../share/signing { Step }

pub type Reason = Text
  where not it.is_blank() and it.char_count() <= 500, "Give a reason, in up to 500 characters."

pub type Status = signing | sent_back | approved | withdrawn

pub data Signature { user_id: Text, at: Moment }

pub type Deed =
  | proposed(Proposal)
  | changed(Proposal)
  | changed_note
  | sent_again
  | signed(Step)
  | sent_back(Reason)
  | withdrew
  | moved_labels

// Each revision's line has this, even if the words are the same. Earlier releases saved none, so
// the old words may be in no other line.
pub data NoteChange { was: Note, now: Note }

pub data Event { user_id: Text, at: Moment, deed: Deed, note_change: NoteChange? = none }

pub data Move {
  author_id: Text,
  from: Round?,  // This is none for new houses.
  to: Round,
  proposal: Proposal,
  status: Status = :signing,
  signatures: List<Signature> = [],  // in the order of Step
  placement: Placement? = none,      // It comes and goes with the first signature.
  history: List<Event>,
}
  where from != to,
    signatures.size <= 3,
    (status is :approved) == (signatures.size == 3),
    (placement is none) == (signatures.size == 0)

pub fn Move.new(author_id: Str, at: Moment, from: Round?, to: Round, proposal: Proposal) -> Move {
  Move {
    author_id,
    from,
    to,
    proposal,
    history: [Event { user_id: author_id, at, deed: :proposed(proposal) }],
  }
}

// The signature that it's waiting for, if any.
pub fn Move.turn(self) -> Step? {
  if @status is not :signing { return none }
  match @signatures.size {
    0 => :agree
    1 => :confirm
    else => :approve
  }
}

pub fn Move.touches(self, round: Round) -> Bool { @from == round or @to == round }

pub fn Move.is_open(self) -> Bool { @status is :signing | :sent_back }

// An unfinished move holds its addresses, so that no other can ask for them.
pub fn Move.is_unfinished(self, today: Date) -> Bool {
  @is_open() or (@status is :approved and today < @proposal.starts_on)
}

pub fn Move.is_signed_by(self, user_id: Str) -> Bool {
  @signatures.any(signature => signature.user_id == user_id)
}

pub fn Move.are_labels_moved(self) -> Bool { @history.any(event => event.deed is :moved_labels) }

// ## Actions
// Each returns the move as it is afterward.

pub fn Move.revised(self, at: Moment, proposal: Proposal) -> Move {
  require @is_open()
  claim result.proposal == proposal and result.status is :signing

  note_change = NoteChange { was: @proposal.note, now: proposal.note }
  if proposal.stretch != @proposal.stretch or proposal.starts_on != @proposal.starts_on {
    history = @history_with(@author_id, at, :changed(proposal), note_change: note_change)
    Move { ..self, proposal, status: :signing, signatures: [], placement: none, history }
  } else if @status is :sent_back {
    history = @history_with(@author_id, at, :sent_again, note_change: note_change)
    Move { ..self, proposal, status: :signing, history }
  } else if proposal.note != @proposal.note {
    Move {
      ..self,
      proposal,
      history: @history_with(@author_id, at, :changed_note, note_change: note_change),
    }
  } else {
    self
  }
}

pub fn Move.agreed(self, user_id: Str, at: Moment, placement: Placement) -> Move {
  require @turn() == :agree

  history = @history_with(user_id, at, :signed(:agree))
  Move { ..self, signatures: [Signature { user_id, at }], placement, history }
}

pub fn Move.confirmed(self, user_id: Str, at: Moment) -> Move {
  require @turn() == :confirm

  history = @history_with(user_id, at, :signed(:confirm))
  Move { ..self, signatures: @signatures + [Signature { user_id, at }], history }
}

pub fn Move.approved(self, user_id: Str, at: Moment) -> Move {
  require @turn() == :approve

  history = @history_with(user_id, at, :signed(:approve))
  Move { ..self, status: :approved, signatures: @signatures + [Signature { user_id, at }], history }
}

pub fn Move.sent_back(self, user_id: Str, at: Moment, reason: Reason) -> Move {
  history = @history_with(user_id, at, :sent_back(reason))
  Move { ..self, status: :sent_back, signatures: [], placement: none, history }
}

pub fn Move.withdrawn(self, user_id: Str, at: Moment) -> Move {
  require @is_open()

  Move { ..self, status: :withdrawn, history: @history_with(user_id, at, :withdrew) }
}

pub fn Move.with_labels_moved(self, user_id: Str, at: Moment) -> Move {
  Move { ..self, history: @history_with(user_id, at, :moved_labels) }
}

fn Move.history_with(
  self,
  user_id: Str,
  at: Moment,
  deed: Deed,
  note_change: NoteChange? = none,
) -> List<Event> {
  @history + [Event { user_id, at, deed, note_change }]
}
