// A plain model of the office, written from NOTES.md, for fortnight.tests. It keeps every round's
// walk for every day, and calls none of the code that it's compared with.
import ../share/handover { MoveRounds, Placement, RoundState }
import ../share/helpers { door }
import ../share/proposal { Proposal }
import ../share/roles { Role }
import ../share/round { Round }
import ../share/signing { Step }
import ../share/stage { Stage }
import ../share/town { Address, Stretch }
import ../share/walk { Walk, opening_walk }
import ./move { Deed, Status }

pub type Person = owen | priya | tom | marta | lena | sam | admin

pub type Action = sign(Step, Placement) | send_back | withdraw | revise(Proposal) | record_labels

// Each has the kind of error that the server gives for it, and part of its message. A fortnight's
// work never reaches the limits in quota.stet, which has tests of its own.
pub table Refusal | kind: Str   | words: Str {
  hidden          | "not_found" | "no such request"
  not_their_round | "forbidden" | "can hand over its addresses"
  not_the_author  | "forbidden" | "who made this request can change it"
  not_the_giver   | "forbidden" | "or a supervisor can withdraw"
  not_a_lead      | "forbidden" | "Only a sorting lead"
  own_request     | "forbidden" | "your own request"
  signed_before   | "forbidden" | "already signed"
  out_of_turn     | "forbidden" | "out of turn"
  was_sent_back   | "forbidden" | "has been sent back"
  was_withdrawn   | "forbidden" | "has been withdrawn"
  was_approved    | "forbidden" | "already been approved"
  not_approved    | "forbidden" | "until the request is approved"
  labels_done     | "forbidden" | "already been moved"
  own_receiver    | "invalid"   | "someone else walks"
  no_receiver     | "invalid"   | "has no carrier"
  stray           | "invalid"   | "isn't on Round"
  overlap         | "invalid"   | "isn't finished"
  date_passed     | "invalid"   | "after today"
  too_early       | "invalid"   | "can't start before"
  no_place        | "invalid"   | "can't follow"
  no_room         | "invalid"   | "spare slot"
  labels_early    | "invalid"   | "can't be recorded until"
  labels_ahead    | "invalid"   | "moved and recorded first"
  not_an_admin    | "forbidden" | "Only an admin can ask"
  already_built   | "invalid"   | "already an address"
  not_their_shelf | "forbidden" | "that a shelf was fitted"
  not_next_shelf  | "invalid"   | "next shelf is"
  frame_too_high  | "invalid"   | "shelves at most"
  original_shelf  | "invalid"   | "the frame began with"
  not_the_bottom  | "invalid"   | "bottom shelf is"
  shelf_in_use    | "invalid"   | "isn't empty"
  shelf_needed    | "invalid"   | "is needed from"
  shelf_labelled  | "invalid"   | "is needed until"
}

pub data Request {
  id: Text,
  author: Person,
  from: Round?,  // none for new houses
  to: Round,
  proposal: Proposal,
  status: Status = :signing,
  signers: List<Person> = [],
  placement: Placement? = none,
  signed_figures: MoveRounds? = none,  // as they were when it was approved
  history: List<(Person, Deed)> = [],
  new_notes: List<(Int, Text)> = [],  // each with the number of the line that brought it
  signed_old_note: List<Person> = [],
}

pub data ShelfJob { day: Int, who: Person, round: Round, shelf: Int, is_removal: Bool }

// Days are those of March.
pub const last_day = 18

pub data Model {
  today: Int = 1,
  jobs: List<Role> = [:carrier, :carrier, :carrier, :carrier, :sorting_lead, :supervisor, :admin],
  carriers: List<Person?> = [:owen, :priya, :tom, :marta],  // by round
  requests: List<Request> = [],
  approvals: List<Text> = [],  // ids, oldest first
  walks: List<List<Walk>>,     // by day, and then by round
  shelves: List<List<Int>>,    // likewise
  shelf_jobs: List<ShelfJob> = [],
}

pub fn Model.new() -> Model {
  first_shelves: List<Int> = [7, 8, 6, 6]
  Model {
    walks: List.filled(last_day + 1, Round.all.map(round => opening_walk(round))),
    shelves: List.filled(last_day + 1, first_shelves),
  }
}

fn doors_of(stretch: Stretch) -> List<Address> {
  List.filled_by(stretch.last - stretch.first + 1, i => door(stretch.street, stretch.first + i))
}

pub fn Model.job(self, who: Person) -> Role { @jobs[Int(who)] }

pub fn Model.carrier(self, round: Round) -> Person? { @carriers[Int(round)] }

pub fn Model.walk(self, round: Round, day: Int = last_day) -> Walk { @walks[day][Int(round)] }

pub fn Model.shelf_count(self, round: Round, day: Int = last_day) -> Int {
  @shelves[day][Int(round)]
}

fn Request.rounds(self) -> List<Round> { Round.all.filter(it => it == @from or it == @to) }

fn Request.shares_a_round(self, other: Request) -> Bool {
  @rounds().any(it => other.rounds().has(it))
}

// Whether they walk the round that gives the stretch, or for new houses, are an admin.
pub fn Model.is_giver(self, who: Person, from: Round?) -> Bool {
  if from is some(round) { @carrier(round) == who } else { @job(who) is :admin }
}

pub fn Model.can_see(self, who: Person, request: Request) -> Bool {
  @job(who) is not :carrier or request.rounds().any(it => @carrier(it) == who)
}

pub fn Model.has_the_turn(self, who: Person, request: Request) -> Bool {
  match request.signers.size {
    0 => @carrier(request.to) == who
    1 => @job(who) is :sorting_lead
    else => @job(who) is :supervisor
  }
}

pub fn Model.stage(self, request: Request) -> Stage {
  match request.status {
    :withdrawn => :withdrawn
    :sent_back => :sent_back
    :approved => if request.proposal.starts_on.day <= @today { :started } else { :approved }
    :signing if not @date_refusals(request).is_empty() => :needs_date
    :signing => [Stage.with_carrier, :with_lead, :with_supervisor][request.signers.size]
  }
}

// The walks and frames that its "before" figures and its label instructions start from.
pub fn Model.figures(self, request: Request) -> MoveRounds? {
  if request.status is :withdrawn { return none }
  giver = request.from.map(it => @as_it_ends(it))
  request.signed_figures else MoveRounds { giver, receiver: @as_it_ends(request.to) }
}

fn Model.as_it_ends(self, round: Round) -> RoundState {
  RoundState { round, walk: @walk(round), shelves: @shelf_count(round) }
}

// The other unfinished moves that have any of its addresses.
pub fn Model.in_the_way(self, request: Request) -> List<Request> {
  wanted = doors_of(request.proposal.stretch)
  @requests.filter(other => {
    other.id != request.id
      and @stage(other) is not :withdrawn | :started
      and doors_of(other.proposal.stretch).any(it => wanted.has(it))
  })
}

// The requests that approving this one would newly leave in need of a date, soonest first. This
// tries the approval, and looks. It's none if there's no warning to give.
pub fn Model.blocked_by(self, who: Person, request: Request) -> List<Request>? {
  is_theirs = request.status is :signing and @signer_refusals(who, request, 2).is_empty()
  if not is_theirs or request.proposal.starts_on.day <= @today + 1 { return none }
  requests =
    @requests.map(it => if it.id == request.id { Request { ..it, status: :approved } } else { it })
  after = Model { ..self, requests }
  requests
    .filter(it => @stage(it) is not :needs_date and after.stage(it) is :needs_date)
    .sorted_by(it => (it.proposal.starts_on, it.id))
}

// The moves on either of its rounds that were approved before it, and whose labels aren't recorded.
pub fn Model.labels_ahead_of(self, request: Request) -> List<Request> {
  @approvals[..@approvals.find(request.id) else 0]
    .map(id => @requests.first_where(it => it.id == id) else never)
    .filter(it => it.shares_a_round(request) and not it.has_labels_recorded())
}

fn Request.has_labels_recorded(self) -> Bool { @history.any(line => line.1 is :moved_labels) }

// ## Refusals
// These list every reason that applies. The server has to give one, or accept if there are none.

fn those_that_apply(reasons: [(Refusal, Bool)]) -> List<Refusal> {
  reasons.filter(it => it.1).map(it => it.0)
}

pub fn Model.proposal_refusals(self, request: Request) -> List<Refusal> {
  if not @is_giver(request.author, request.from) {
    return if request.from is none { [:not_an_admin] } else { [:not_their_round] }
  }

  @asking_refusals(request) + those_that_apply([
    (:own_receiver, @carrier(request.to) == request.author),
    (:no_receiver, @carrier(request.to) is none),
  ])
}

fn Model.asking_refusals(self, request: Request) -> List<Refusal> {
  wanted = doors_of(request.proposal.stretch)
  @date_refusals(request) + those_that_apply([
    (:stray, request.from is some(from) and wanted.any(it => not @walk(from).has(it))),
    (
      :already_built,
      request.from is none and @walks[last_day].any(walk => wanted.any(it => walk.has(it))),
    ),
    (:overlap, not @in_the_way(request).is_empty()),
  ])
}

fn Model.date_refusals(self, request: Request) -> List<Refusal> {
  starts_on = request.proposal.starts_on
  ahead = @requests.filter(it => it.status is :approved and it.shares_a_round(request))
  those_that_apply([
    (:date_passed, starts_on.day <= @today),
    (:too_early, ahead.any(it => it.proposal.starts_on > starts_on)),
  ])
}

pub fn Model.refusals(self, who: Person, request: Request, action: Action) -> List<Refusal> {
  if not @can_see(who, request) { return [:hidden] }
  if request.status is :withdrawn { return [:was_withdrawn] }
  if request.status is :approved and action is not :record_labels { return [:was_approved] }

  is_giver = @is_giver(who, request.from)
  match action {
    :sign(step, chosen) =>
      @signer_refusals(who, request, Int(step)) + @signing_refusals(request, chosen)
    :send_back => @signer_refusals(who, request, request.signers.size)
    :withdraw => those_that_apply([(:not_the_giver, not is_giver and @job(who) is not :supervisor)])
    :revise(_) if who != request.author or not is_giver => [:not_the_author]
    :revise(proposal) => @asking_refusals(Request { ..request, proposal })
    :record_labels => those_that_apply([
      (:not_a_lead, @job(who) is not :sorting_lead),
      (:not_approved, request.status is not :approved),
      (:labels_done, request.has_labels_recorded()),
      (:labels_early, @today < request.proposal.starts_on.day - 3),
      (:labels_ahead, not @labels_ahead_of(request).is_empty()),
    ])
  }
}

fn Model.signer_refusals(self, who: Person, request: Request, position: Int) -> List<Refusal> {
  those_that_apply([
    (:own_request, who == request.author),
    (:was_sent_back, request.status is :sent_back),
    (:signed_before, request.signers.has(who)),
    (:out_of_turn, position != request.signers.size or not @has_the_turn(who, request)),
  ])
}

fn Model.signing_refusals(self, request: Request, chosen: Placement) -> List<Refusal> {
  receiver = @walk(request.to)
  needed = receiver.size + doors_of(request.proposal.stretch).size
  @date_refusals(request) + those_that_apply([
    (
      :no_place,
      (request.placement else chosen).after is some(previous) and not receiver.has(previous),
    ),
    (:no_room, not request.signers.is_empty() and needed > 12 * @shelf_count(request.to)),
  ])
}

// `shelf` counts from 0, and is never one that the frame began with.
pub fn Model.shelf_refusals(self, who: Person, round: Round, shelf: Int) -> List<Refusal> {
  those_that_apply([
    (:not_their_shelf, @job(who) is not :sorting_lead),
    (:not_next_shelf, shelf > @shelf_count(round)),
    (:frame_too_high, shelf >= 10),
  ])
}

pub fn Model.removal_refusals(self, who: Person, round: Round, shelf: Int) -> List<Refusal> {
  if @job(who) is not :sorting_lead { return [:not_their_shelf] }
  if shelf < @shelf_count(round, 0) { return [:original_shelf] }
  if shelf >= @shelf_count(round)
      and @shelf_jobs.any(it => (it.round, it.shelf) == (round, shelf)) {
    return []
  }

  if shelf != @shelf_count(round) - 1 { return [:not_the_bottom] }
  moves = @requests.filter(it => it.status is :approved and it.rounds().has(round))
  those_that_apply([
    (:shelf_in_use, @walk(round, @today).size > 12 * shelf),
    (:shelf_needed, moves.any(it => @stage(it) is :approved and it.sizes_of(round).1 > 12 * shelf)),
    (
      :shelf_labelled,
      moves.any(it => {
        (before, after) = it.sizes_of(round)
        max(before, after) > 12 * shelf and not it.has_labels_recorded()
      }),
    ),
  ])
}

// How many labels one of its frames has before an approved move, and after it.
fn Request.sizes_of(self, round: Round) -> (Int, Int) {
  (rounds, moved) = (@signed_figures else never, doors_of(@proposal.stretch).size)
  if round == @to {
    return (rounds.receiver.walk.size, rounds.receiver.walk.size + moved)
  }

  had = rounds.giver?.walk.size else never
  (had, had - moved)
}

// ## What's accepted

pub fn Model.fit_shelf(edit self, who: Person, round: Round, shelf: Int) {
  if shelf < @shelf_count(round) { return }
  for day in @today..=last_day { @shelves[day][Int(round)] += 1 }
  @shelf_jobs.push(ShelfJob { day: @today, who, round, shelf, is_removal: false })
}

pub fn Model.take_off_shelf(edit self, who: Person, round: Round, shelf: Int) {
  if shelf >= @shelf_count(round) { return }
  for day in @today..=last_day { @shelves[day][Int(round)] -= 1 }
  @shelf_jobs.push(ShelfJob { day: @today, who, round, shelf, is_removal: true })
}

pub fn Model.apply(edit self, who: Person, index: Int, action: Action) {
  var request = copy @requests[index]
  deed: Deed = match action {
    :sign(step, placement) => {
      request.signers.push(who)
      if step is :agree { request.placement = placement }
      if step is :approve {
        request.signed_figures = @figures(request)
        request.status = :approved
        @approvals.push(request.id)
        @move_doors(request)
      }

      :signed(step)
    }
    :send_back => {
      request = Request { ..request, status: :sent_back, signers: [], placement: none }
      request.signed_old_note = []
      :sent_back("Not now")
    }
    :withdraw => {
      request.status = :withdrawn
      :withdrew
    }
    :revise(proposal) => request.revise(proposal) else return
    :record_labels => :moved_labels
  }

  request.history.push((who, deed))
  @requests[index] = request
}

// Returns none if that changes nothing.
fn Request.revise(edit self, proposal: Proposal) -> Deed? {
  (was, status) = (replace(edit @proposal, proposal), replace(edit @status, :signing))
  if was.note != proposal.note {
    @new_notes.push((@history.size, proposal.note))
    @signed_old_note = @signers
  }

  if (was.stretch, was.starts_on) != (proposal.stretch, proposal.starts_on) {
    @signers = []
    @signed_old_note = []
    @placement = none
    return :changed(proposal)
  }

  if status is :sent_back { :sent_again } else if was != proposal { :changed_note } else { none }
}

fn Model.move_doors(edit self, request: Request) {
  Placement { after, is_reversed } = request.placement else never
  for day in request.proposal.starts_on.day..=last_day {
    for count, address in doors_of(request.proposal.stretch) {
      if request.from is some(from) { @walks[day][Int(from)].retain(it => it != address) }
      edit receiver = @walks[day][Int(request.to)]
      place = if after is some(previous) { (receiver.find(previous) else never) + 1 } else { 0 }
      receiver.insert(if is_reversed { place } else { place + count }, address)
    }
  }
}

pub fn Model.give_job(edit self, who: Person, job: Role) {
  @jobs[Int(who)] = job
  for edit carrier in @carriers {
    if carrier == who and job is not :carrier { carrier = none }
  }
}
