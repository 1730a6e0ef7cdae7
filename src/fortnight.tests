// A busy fortnight on the real server, compared at each step with the model in office_model.tests.
import calls { Seen }
import random
import server/scenarios { TestClient, day, move_clock, wait }
import ../share/frame
import ../share/handover { Placement }
import ../share/helpers { doors }
import ../share/proposal { Proposal }
import ../share/roles { Role }
import ../share/round { Round }
import ../share/signing { Step }
import ../share/town { Address, Street, Stretch }
import ./decisions
import ./helpers/accounts { id_of, signed_in }
import ./helpers/actions { give_round, record_labels, revise, seen_by, sheet_for, staffed_office }
import ./helpers/samples { march }
import ./main { play }
import ./office_model { Action, Model, Person, Refusal, Request, last_day }
import ./people
import ./proposals
import ./requests { Blocked, Quote }
import ./rounds { BottomShelf }

// `met` has the refusals that the server has given so far. If the town `is_growing`, there are new
// houses and shelves among the moves, and if the office `is_refitting`, shelves come off too.
type Fortnight {
  model: Model,
  dice: random.Rng,
  clients: List<TestClient>,
  met: Set<Refusal>,
  is_growing: Bool,
  is_refitting: Bool,
}

fn Fortnight.client(self, who: Person) -> TestClient { @clients[Int(who)] }

// ## Choosing what happens

// Requests keep to a few streets, so that they often overlap, and stretches are handed on again.
const contested: List<Address> = town.addresses_on([:mill, :bridge, :castle, :school])

fn Fortnight.one_of<T: Copy>(edit self, take choices: List<T>) -> T {
  choices[@dice.below(choices.size)]
}

fn Fortnight.once_in(edit self, times: Int) -> Bool { @dice.below(times) == 0 }

// This is usually one of the `likely` choices, and now and then any at all.
fn Fortnight.mostly<T: Copy>(edit self, take likely: List<T>, take all: List<T>) -> T {
  if likely.is_empty() or @once_in(6) { @one_of(all) } else { @one_of(likely) }
}

fn Fortnight.some_door(edit self, round: Round) -> Address {
  own = @model.walk(round, @model.today)
  @mostly(contested.filter(it => own.has(it)) + own.filter(it => it.is_new()), contested)
}

// For new houses, this now and then starts at the street's last original number.
fn Fortnight.some_stretch(edit self, from: Round?) -> Stretch {
  Address { street, number } = if from is some(round) {
    @some_door(round)
  } else {
    site = @one_of([Street.mill, :bridge, :castle, :school, :water, :corn])
    Address { street: site, number: max(1, site.doors + @dice.below(13)) }
  }

  highest = if @is_growing { street.doors + 12 } else { street.doors }
  doors(street, number, min(number + @dice.below(6), highest))
}

fn Fortnight.some_proposal(edit self, from: Round?) -> Proposal {
  Proposal {
    stretch: @some_stretch(from),
    starts_on: march(@model.today + 1 + @dice.below(3)),
    note: @one_of(["", "Dog at 4"]),
  }
}

fn Fortnight.some_action(edit self, request: Request) -> Action {
  anywhere = copy @model.walk(request.to).get(@dice.below(96))
  after = if @once_in(2) { anywhere } else { some(@some_door(request.to)) }
  placement = Placement { after, is_reversed: @once_in(2) }
  signings = Step.all.map(step => Action.sign(step, placement))
  next = copy signings[min(request.signers.size, 2)]
  (was, fresh) = (request.proposal, @some_proposal(request.from))
  revision = Action.revise(@one_of([
    was,
    Proposal { ..was, note: "{was.note}!" },
    Proposal { ..was, starts_on: fresh.starts_on },
    Proposal { ..was, stretch: fresh.stretch },
  ]))

  likely: List<Action> = match @model.stage(request) {
    :approved | :started => [:record_labels]
    :sent_back | :needs_date | :withdrawn => [revision, revision, :withdraw, next]
    _ if @once_in(5) => [revision, revision, :send_back, :send_back, :withdraw]
    else => [next]
  }

  @mostly(likely, signings + [revision, :send_back, :withdraw, :record_labels])
}

fn Fortnight.someone_for(edit self, request: Request, action: Action) -> Person {
  likely = Person.all.filter(who => match action {
    :sign(_, _) | :send_back => @model.has_the_turn(who, request)
    :revise(_) => who == request.author
    :withdraw => @model.is_giver(who, request.from) or @model.job(who) is :supervisor
    :record_labels => @model.job(who) is :sorting_lead
  })

  @mostly(likely, Person.all)
}

// ## Doing it on the server and in the model

// Returns whether the call was accepted, which it has to be just when there's no reason to refuse.
fn Fortnight.attempt(
  edit self,
  who: Person,
  reasons: [Refusal],
  call: fn() fails calls.CallError,
) -> Bool {
  call() catch error {
    given =
      reasons.first_where(it => error.kind.name == it.kind and error.message.contains(it.words))
    @met.add(
      given else panic(
        "refused with \"{error.message}\", and not for {reasons.map(it => it.name).join(", ")}"
      )
    )
    expect @model.requests.all(it => @model.can_see(who, it) or not error.message.contains(it.id))
    expect not error.message.contains("@example.com")
    return false
  }

  expect reasons == []
  true
}

// While shelves are coming off, a round that uses an added one is the likeliest to give doors away.
fn Fortnight.propose(edit self) {
  crowded = Round.all.filter(it => @model.walk(it).size > 12 * it.first_shelves)
  from = if @is_refitting { @mostly(crowded, Round.all) } else { @one_of(Round.all) }
  to = Round.all[(Int(from) + 1 + @dice.below(3)) % 4]
  author = @mostly(Person.all.filter(who => @model.carrier(from) == who), Person.all)
  proposal = @some_proposal(from)
  @ask(author, from, to, proposal)
}

fn Fortnight.propose_houses(edit self) {
  author = @mostly(Person.all.filter(who => @model.job(who) is :admin), Person.all)
  (to, proposal) = (@one_of(Round.all), @some_proposal(none))
  @ask(author, none, to, proposal)
}

// This is the next shelf, the one after it, or the last one again.
fn Fortnight.record_shelf(edit self) {
  who = @mostly(Person.all.filter(it => @model.job(it) is :sorting_lead), Person.all)
  round = @one_of([Round.orchards, :orchards, :riverside, :commons])
  shelf = max(round.first_shelves, @model.shelf_count(round) + @one_of([-1, 0, 0, 1]))
  (client, reasons) = (@client(who), @model.shelf_refusals(who, round, shelf))
  if @attempt(who, reasons, () => client.send(Server.rounds.record_shelf(round, shelf))) {
    @model.fit_shelf(who, round, shelf)
  }
}

// This is the bottom shelf, or one of its neighbors. The screen has to offer just what would work.
fn Fortnight.take_off_shelf(edit self) {
  who = @mostly(Person.all.filter(it => @model.job(it) is :sorting_lead), Person.all)
  round = @one_of([Round.orchards, :orchards, :riverside, :commons])
  (client, bottom) = (@client(who), @model.shelf_count(round) - 1)
  offer = client.send(Server.rounds.plan(none)).rounds[Int(round)].bottom_shelf
  expect (offer == BottomShelf { shelf: bottom, obstacle: none })
    == @model.removal_refusals(who, round, bottom).is_empty()

  shelf = bottom + @one_of([-1, 0, 0, 0, 1])
  reasons = @model.removal_refusals(who, round, shelf)
  if @attempt(who, reasons, () => client.send(Server.rounds.take_off_shelf(round, shelf))) {
    @model.take_off_shelf(who, round, shelf)
  }
}

fn Fortnight.ask(edit self, author: Person, from: Round?, to: Round, proposal: Proposal) {
  number = @model.requests.count(it => (it.from, it.to) == (from, to)) + 1
  id = "{from.map(it => "{it.number}") else "N"}-{to.number}-{number.zero_pad(2)}"
  var request = Request { id, author, from, to, proposal, history: [(author, :proposed(proposal))] }
  if proposal.note != "" { request.new_notes.push((0, proposal.note)) }
  (client, reasons) = (@client(author), @model.proposal_refusals(request))
  is_accepted = @attempt(author, reasons, () => {
    given_id = client.send(
      if from is some(round) {
        Server.proposals.propose(round, to, proposal)
      } else {
        Server.proposals.propose_houses(to, proposal)
      }
    )

    expect given_id == id
  })

  if is_accepted { @model.requests.push(request) }
}

fn Fortnight.act(edit self) {
  if @model.requests.is_empty() { return }
  all = List.filled_by(@model.requests.size, i => Int(i))
  index = @mostly(all.filter(i => @model.requests[i].status is :signing | :sent_back), all)
  request = copy @model.requests[index]
  action = @some_action(request)
  @carry_out(@someone_for(request, action), index, action)
}

fn Fortnight.carry_out(edit self, who: Person, index: Int, action: Action) {
  request = copy @model.requests[index]
  (client, seen) = (@client(who), seen_by(@client(:admin), request.id))
  @compare_mentions(who, request)
  reasons = @model.refusals(who, request, action)
  is_accepted = @attempt(who, reasons, () => match action {
    :sign(:agree, placement) => client.send(Server.decisions.agree(seen, placement))
    :sign(:confirm, _) => client.send(Server.decisions.confirm(seen))
    :sign(:approve, _) => client.send(Server.decisions.approve(seen))
    :send_back => client.send(Server.decisions.send_back(seen, "Not now"))
    :withdraw => client.send(Server.decisions.withdraw(seen))
    :record_labels => record_labels(client, request.id)
    :revise(proposal) => revise(client, request.id, request.proposal, proposal)
  })

  if is_accepted { @model.apply(who, index, action) }
  @compare_sheet(@model.requests[index])
}

fn Fortnight.give_job(edit self, who: Person, job: Role) {
  if @model.job(who) == job { return }
  admin = @client(:admin)
  admin.send(Server.people.set_role(id_of(admin, who.name), job))
  @clients[Int(who)] = signed_in(who.name)
  @model.give_job(who, job)
}

fn Fortnight.give_out(edit self, round: Round) {
  (admin, who) = (@client(:admin), @one_of(Person.all.filter(it => @model.job(it) is :carrier)))
  give_round(admin, round, id_of(admin, who.name))
  @model.carriers[Int(round)] = who
}

// Someone covers another job for the end of the day, and then a round changes hands.
fn Fortnight.work_a_day(edit self) {
  who = @one_of(Person.all.filter(it => it is not :admin))
  usual_job = @model.job(who)
  for hour in 0..6 {
    if hour == 4 {
      jobs: List<Role> = [:carrier, :sorting_lead, :supervisor]
      @give_job(who, @one_of(if @is_growing { jobs + [:admin, :admin] } else { jobs }))
    }

    if @is_growing and hour % 2 == 0 { @propose_houses() } else { @propose() }
    if @is_growing and hour % 3 == 2 { @record_shelf() }
    for _ in 0..7 { @act() }
    if @is_refitting { @take_off_shelf() }
  }

  @compare_lists()
  @give_job(who, usual_job)
  swapped = @one_of(Round.all)
  for round in Round.all {
    if round == swapped or @model.carrier(round) is none { @give_out(round) }
  }
}

// The clock turns out to be fast, so moves that had started are unfinished again. Each held
// stretch's addresses are then asked for by whoever delivers to them, or else as new houses.
fn Fortnight.set_clock_back(edit self, days: Int) {
  move_clock(-day * days)
  @model.today -= days
  for held in @model.requests.filter(it => @model.stage(it) is not :withdrawn | :started) {
    door = held.proposal.stretch.addresses()[0]
    from = Round.all.first_where(it => @model.walk(it, @model.today).has(door)) else {
      @ask(:admin, none, :minster, held.proposal)
      continue
    }

    @ask(@model.carrier(from) else never, from, Round.all[(Int(from) + 1) % 4], held.proposal)
  }

  @compare_lists()
}

// The sorting lead tries each move in turn, including those that are no longer near.
fn Fortnight.record_all_labels(edit self) {
  for id in copy @model.approvals {
    @carry_out(:lena, @model.requests.find_where(it => it.id == id) else never, :record_labels)
  }
}

// ## Comparing

fn person_named(name: Str) -> Person { Person.from_name(name.cut(' ').0.lower_ascii()) else never }

fn Fortnight.compare_sheet(self, request: Request) {
  sheet = sheet_for(@client(:admin), request.id)
  expect sheet.summary.proposal == request.proposal and sheet.summary.stage == @model.stage(request)
  expect sheet.before == @model.figures(request)
  expect request.status is not :approved or sheet.placement == request.placement
  expect sheet.signatures.map(it => person_named(it.name)) == request.signers
  expect sheet.history.map(it => (person_named(it.name), it.deed)) == request.history
  expect request.signers[..sheet.signed_before_note] == request.signed_old_note
  for i, line in sheet.history {
    expect line.quote == Quote { note: request.new_notes.first_where(it => it.0 == i)?.1 }
  }
}

// What someone is told of other requests, on this one's screens.
fn Fortnight.compare_mentions(self, who: Person, request: Request) {
  if not @model.can_see(who, request) { return }
  sheet = sheet_for(@client(who), request.id)
  blocked = @model.blocked_by(who, request).map(others => others.map(it => Blocked {
    id: it.id,
    stretch: it.proposal.stretch,
    starts_on: it.proposal.starts_on,
    signatures: it.signers.size,
  }))

  expect sheet.warning?.blocked == blocked
  expect sheet.earlier_moves
    == @model.labels_ahead_of(request).filter(it => @model.can_see(who, it)).map(it => it.id)
  reasons = @model.refusals(who, request, :record_labels)
  if reasons.all(it => it is :labels_early | :labels_ahead) and not reasons.is_empty() {
    expect sheet.labels_obstacle is some(given) and reasons.all(it => given.contains(it.words))
  } else {
    expect sheet.labels_obstacle is none
  }
}

fn Fortnight.compare_lists(self) {
  for who in Person.all {
    listed = @client(who).send(Server.requests.list())
    visible = @model.requests.filter(it => @model.can_see(who, it))
    expect listed.sorted_by(it => it.id).map(it => (it.id, it.proposal, it.stage))
      == visible.sorted_by(it => it.id).map(it => (it.id, it.proposal, @model.stage(it)))
    expect listed.filter(it => it.task == :move_labels).map(it => it.id).sorted()
      == visible
        .filter(it => @model.refusals(who, it, :record_labels).is_empty())
        .map(it => it.id)
        .sorted()
  }
}

fn Fortnight.compare_walks(self, date: Int) {
  plans = @client(:admin).send(Server.rounds.plan(march(date))).rounds
  delivered = plans.flat_map(plan => plan.walk)
  started = @model.requests.filter(
    it => it.from is none and it.status is :approved and it.proposal.starts_on <= march(date)
  )

  in_town = 286 + started.sum(it => it.proposal.stretch.size())
  expect delivered.size == in_town and Set.of(delivered).size == in_town
  for plan in plans {
    expect plan.walk == @model.walk(plan.round, date)
    expect plan.shelves == @model.shelf_count(plan.round, date)
    expect plan.shelf_history.map(it => (person_named(it.name), it.shelf, it.is_removal))
      == @model.shelf_jobs
        .filter(it => it.round == plan.round and it.day <= date)
        .map(it => (it.who, it.shelf, it.is_removal))
    expect plan.walk.size <= frame.capacity(plan.shelves)
    expect plan.carrier.map(it => person_named(it.name)) == @model.carrier(plan.round)
  }
}

fn work_a_fortnight(seed: u64, is_growing: Bool = false, is_refitting: Bool = false) -> Fortnight {
  _ = staffed_office()
  clients = Person.all.map(who => signed_in(who.name))
  var run = Fortnight {
    model: Model(),
    dice: random.new(seed),
    clients,
    met: Set(),
    is_growing,
    is_refitting,
  }

  while run.model.today <= 14 {
    run.work_a_day()
    wait(day)
    run.model.today += 1
  }

  for _ in 0..4 { run.set_clock_back(3) }
  for request in run.model.requests.filter(it => it.status is :approved) {
    for who in Person.all { run.compare_mentions(who, request) }
  }

  run.record_all_labels()
  run.compare_lists()
  for request in run.model.requests { run.compare_sheet(request) }
  for date in 1..=last_day { run.compare_walks(date) }
  run
}

const only_when_growing: List<Refusal> = [
  :not_an_admin, :already_built, :not_their_shelf, :not_next_shelf, :frame_too_high,
]

const only_when_refitting: List<Refusal> = [
  :original_shelf, :not_the_bottom, :shelf_in_use, :shelf_needed, :shelf_labelled,
]

test "each refusal, request and day's walking order is the one that the model says" with scenarios {
  set_time_limit(5m)
  play(() => {
    run = work_a_fortnight(each(9, 25, 30, 38))

    // Any seed has to agree with the model. These were chosen because each also reaches every case.
    expect run.model.requests.count(it => it.status is :approved) >= 10
    expect Refusal.all.filter(it => not run.met.has(it)) == only_when_growing + only_when_refitting
  })
}

test "the model also agrees when there are new houses and shelves among the moves" with scenarios {
  set_time_limit(5m)
  play(() => {
    run = work_a_fortnight(each(2, 4, 5), is_growing: true)

    // In each of these, some of the new houses are handed on.
    approved = run.model.requests.filter(it => it.status is :approved)
    expect approved.count(it => it.from is none) >= 9
    expect approved.any(it => {
      it.from is not none and it.proposal.stretch.addresses().any(door => door.is_new())
    })

    expect (only_when_growing + [:overlap, :no_room, :too_early, :labels_ahead]).all(
      it => run.met.has(it)
    )
  })
}

test "the model also agrees when shelves are taken off" with scenarios {
  set_time_limit(5m)
  play(() => {
    run = work_a_fortnight(each(17, 24, 48), is_growing: true, is_refitting: true)

    // These seeds were chosen because each reaches every refusal of a removal.
    expect run.model.shelf_jobs.count(it => it.is_removal) >= 8
    expect (only_when_refitting + [:no_room]).all(it => run.met.has(it))
  })
}
