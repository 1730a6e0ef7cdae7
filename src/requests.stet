// Requests, as they're shown to the people who may see them.
import time { Date }
import server/backend { Now, User }
import ../share/handover { MoveRounds, Placement, RoundState }
import ../share/proposal { Proposal }
import ../share/roles { Role }
import ../share/round { Round }
import ../share/signing { Step }
import ../share/stage { Stage }
import ../share/town { Address, Stretch }
import ../share/walk { Walk }
import ./access
import ./account
import ./calendar
import ./feasibility
import ./labelling
import ./move { Event, Move }
import ./notes
import ./rounds
import ./state { State }

pub type Deed = move.Deed
pub type Quote = notes.Quote

// One of a request's rounds, and the name of whoever walks it now.
pub data Side { round: Round, carrier: Text? }

pub data Summary {
  key id: Text,
  giver: Side?,  // This is none for new houses.
  receiver: Side,
  proposal: Proposal,
  stage: Stage,
  task: Task?,
}

// What a request needs this user to do.
pub type Task = sign(Step) | revise | move_labels

// A decision passes this back, and is refused if anything has since happened to the request, or
// another move has changed its figures. It describes the two walks, since a count of their editions
// would tell a carrier how many requests the other round has had approved.
pub data Version { id: Text, events: Int, walks: Text }

pub data SignedBy { name: Text, at: Moment }
pub data HistoryLine { name: Text, at: Moment, deed: Deed, quote: Quote }

// Another request, which would need a new date if this one were approved.
pub data Blocked { key id: Text, stretch: Stretch, starts_on: Date, signatures: Int }

// An approval leaves its rounds with no move before its date. `blocked` is soonest first.
pub data Warning { blocked: List<Blocked> }

pub data Sheet {
  summary: Summary,
  version: Version,
  author: Text,
  // A withdrawn request has no figures, since its addresses may have moved on.
  before: MoveRounds?,
  new_houses: List<Address>,  // every round's, for the background of its map
  placement: Placement?,  // This is none until a place is chosen, and again if that place has gone.
  signatures: List<SignedBy>,
  signed_before_note: Int,  // how many of those came before the last change to the note
  turn: Step?,
  obstacle: Text?,
  warning: Warning?,          // for whoever can approve it
  earlier_moves: List<Text>,  // those that this user may see, whose labels have to be moved first
  labels_obstacle: Text?,     // for whoever would record the labels, if they can't yet
  history: List<HistoryLine>,
  may_revise: Bool,
  may_withdraw: Bool,
}

// The request that something happened to last comes first.
export query list(user: User, db: State, now: Now) -> List<Summary> {
  today = calendar.today(now)
  moves = access.visible_moves(db, user)
  ids = moves.keys().sorted_by(id => moves[id].history.last()?.at else Moment.epoch())
  ids.reversed().map(id => summary_of(db, user, id, moves[id], today))
}

export query sheet(user: User, db: State, now: Now, id: Text) -> Sheet {
  today = calendar.today(now)
  saved = access.visible_move(db, user, id)
  before = MoveRounds {
    giver: saved.from.map(from => round_before(db, from, id)),
    receiver: round_before(db, saved.to, id),
  }

  quotes = notes.quotes(saved.history)
  is_placed = saved.placement?.position_in(before.receiver.walk) is not none
  Sheet {
    summary: summary_of(db, user, id, saved, today),
    version: version_of(db, id, saved),
    author: account.name_of(db, saved.author_id),
    before: if saved.status is :withdrawn { none } else { before },
    new_houses: db.new_houses(approval_day(saved)),
    placement: if is_placed { saved.placement } else { none },
    signatures: saved.signatures.map(it => SignedBy {
      name: account.name_of(db, it.user_id),
      at: it.at,
    }),
    signed_before_note: notes.signatures_before_change(saved),
    turn: saved.turn(),
    obstacle: feasibility.obstacle(db, saved, today),
    warning: warning_for(db, user, saved, today),
    earlier_moves: labelling.earlier_moves(db, user, id, saved),
    labels_obstacle: labels_obstacle_for(db, user, id, saved, today),
    history: List.filled_by(saved.history.size, i => {
      Event { user_id, at, deed, .. } = saved.history[i]
      HistoryLine { name: account.name_of(db, user_id), at, deed, quote: quotes[i] }
    }),
    may_revise: access.may(db, user, saved, :revise),
    may_withdraw: access.may(db, user, saved, :withdraw),
  }
}

fn round_before(db: State, round: Round, id: Str) -> RoundState {
  RoundState { round, walk: db.walk_before(round, id), shelves: db.shelves_in_figures(round, id) }
}

// An approved request's map keeps the town as it stood that day, which nothing can change later.
fn approval_day(saved: Move) -> Date? { calendar.today((try saved.signatures.get(2)).at) }

// No move can start before tomorrow anyway, so one that starts then blocks nothing.
fn warning_for(db: State, user: User, saved: Move, today: Date) -> Warning? {
  claim if user.role == Role.carrier.rank() { result is none }

  if not access.may(db, user, saved, :sign(:approve)) { return none }
  if saved.proposal.starts_on <= calendar.days_after(today, 1) { return none }

  var blocked = List<Blocked>()
  for id, other in access.visible_moves(db, user) {
    if feasibility.would_block(db, saved, other, today) {
      Proposal { stretch, starts_on, .. } = other.proposal
      blocked.push(Blocked { id, stretch, starts_on, signatures: other.signatures.size })
    }
  }

  Warning { blocked: blocked.sorted_by(it => it.starts_on) }
}

fn labels_obstacle_for(db: State, user: User, id: Str, saved: Move, today: Date) -> Text? {
  claim if user.role == Role.carrier.rank() { result is none }

  if not access.may(db, user, saved, :record_labels) { return none }
  labelling.obstacle(db, user, id, saved, today)
}

pub fn version_of(db: State, id: Str, saved: Move) -> Version {
  giver = saved.from.map(from => db.final_walk(from)) else []
  walks = "{outline(giver)}; {outline(db.final_walk(saved.to))}"
  Version { id, events: saved.history.size, walks }
}

fn outline(addresses: Walk) -> Text { walk.legs(addresses).map(leg => leg.title()).join(", ") }

fn side_of(db: State, round: Round) -> Side {
  Side { round, carrier: rounds.carrier_of(db, round)?.name }
}

fn summary_of(db: State, user: User, id: Str, saved: Move, today: Date) -> Summary {
  stage = stage_of(db, saved, today)
  Summary {
    id,
    giver: saved.from.map(from => side_of(db, from)),
    receiver: side_of(db, saved.to),
    proposal: saved.proposal,
    stage,
    task: task_for(db, user, id, saved, stage, today),
  }
}

fn stage_of(db: State, saved: Move, today: Date) -> Stage {
  starts_on = saved.proposal.starts_on
  match saved.status {
    :withdrawn => :withdrawn
    :sent_back => :sent_back
    :approved => if today < starts_on { :approved } else { :started }
    :signing if starts_on < feasibility.earliest_start(db, saved.from, saved.to, today) =>
      :needs_date
    :signing if saved.turn() == :agree => :with_carrier
    :signing if saved.turn() == :confirm => :with_lead
    :signing => :with_supervisor
  }
}

fn task_for(db: State, user: User, id: Str, saved: Move, stage: Stage, today: Date) -> Task? {
  if stage is :sent_back | :needs_date and access.may(db, user, saved, :revise) {
    :revise
  } else if saved.turn() is some(step) and access.may(db, user, saved, :sign(step)) {
    :sign(step)
  } else if access.may(db, user, saved, :record_labels)
      and labelling.is_due(db, user, id, saved, today) {
    :move_labels
  } else {
    none
  }
}
