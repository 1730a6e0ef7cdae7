// The first screen: what's waiting for this person, their rounds, and every request they may see.
import icons { Icon }
import locale
import ../../share/town { Address }
import ../../src/account
import ../../src/requests { Summary, Task }
import ../../src/rounds { RoundPlan }
import ./figure { Figure }
import ./layout { Heading, RoundTag, Shell }
import ./request_table { RequestTable }
import ./round_card { RoundCard }
import ./town_map { Doors, MovingStretch, OtherDoors, TownMap }
import ./words

view DeskScreen() at "/" in Shell {
  live me = await Server.account.me()
  live plan = await Server.rounds.plan(none)
  live summaries = await Server.requests.list()
  live is_carrier = @me.role is :carrier
  live shown_rounds = @plan.rounds.filter(round => round.is_mine or not @is_carrier)

  <Heading eyebrow={words.day(@plan.day)} title="Requests">
    if @me.role is :admin {
      <a class="button primary" href="/new-houses">
        <Icon name={icons.house_plus}/>"Add new houses"
      </a>
    }
  </Heading>
  if @me.is_staff and @plan.rounds.all(round => round.carrier is none) {
    <p class="alert">
      <span>
        "No round has a carrier yet. "
        <a href="/people">"Add the staff"</a>
        ", and then open each round to say who walks it."
      </span>
    </p>
  }
  <div class="workbench">
    <div class="stack">
      <WaitingList summaries={@summaries}/>
      for round in @shown_rounds { <RoundCard plan={round}/> }
      if @shown_rounds.is_empty() {
        <p class="panel">"You don't have a round yet. Your supervisor can give you one."</p>
      }
    </div>
    <div class="stack">
      <section class="panel stack">
        <h2>
          if @is_carrier { "Requests that touch your rounds" } else { "Every request" }
        </h2>
        if @summaries.is_empty() { <HowItWorks/> } else { <RequestTable summaries={@summaries}/> }
      </section>
      <UnfinishedMoves plans={@shown_rounds} new_houses={@plan.new_houses} summaries={@summaries}/>
    </div>
  </div>
}

table title_of(task: Task) -> Str {
  :sign(:agree)   => "Choose where it fits"
  :sign(:confirm) => "Check the frame"
  :sign(:approve) => "Give the last signature"
  :revise         => "Change it or withdraw it"
  :move_labels    => "Move the labels"
}

// The soonest start comes first. A tie goes to the one that has waited longest.
view WaitingList(summaries: [Summary]) {
  waiting =
    summaries.filter(it => it.task is not none).reversed().sorted_by(it => it.proposal.starts_on)

  if waiting.is_empty() { return }
  <section class="stack waiting" aria-label="Waiting for you">
    for summary in waiting { <WaitingCard summary={summary}/> }
  </section>
}

view WaitingCard(summary: Summary) {
  next = summary.task else return
  link: Href = if next is :move_labels {
    "/requests/{summary.id}/labels"
  } else {
    "/requests/{summary.id}"
  }

  <a class="panel urgent" href={link}>
    <span class="eyebrow">"Waiting for you · {summary.id}"</span>
    <h3>{summary.proposal.stretch.title()}</h3>
    <span>
      if summary.giver is some(giver) {
        <RoundTag round={giver.round}/>" to "
      } else {
        "New houses on "
      }
      <RoundTag round={summary.receiver.round}/>
      ", from {locale.date(summary.proposal.starts_on, :month_and_day)}"
    </span>
    <b>{title_of(next)}<Icon name={icons.arrow_right}/></b>
  </a>
}

view UnfinishedMoves(plans: [RoundPlan], new_houses: [Address], summaries: [Summary]) {
  stretches =
    summaries.filter(it => it.stage is not :started | :withdrawn).map(it => it.proposal.stretch)
  caption = if stretches.is_empty() {
    "Today's deliveries"
  } else {
    "Today's deliveries, with unfinished moves in red"
  }

  <Figure number={1} caption={caption} legend={stretches.map(stretch => stretch.title())}>
    <TownMap label="Map of today's deliveries">
      <OtherDoors new_houses={new_houses} besides={plans.flat_map(plan => plan.walk)}/>
      for plan in plans {
        <Doors class="round-{plan.round.number}" addresses={plan.walk}/>
      }
      for i, stretch in stretches key i { <MovingStretch number={i + 1} stretch={stretch}/> }
    </TownMap>
  </Figure>
}

view HowItWorks() {
  <p class="muted">"There are none yet. This is how a stretch of street changes hands:"</p>
  <ol class="steps">
    <li>"Its carrier selects the addresses, and proposes a start date."</li>
    <li>"The receiving carrier agrees, by choosing where it fits in their walking order."</li>
    <li>"The sorting lead confirms that the frame has room."</li>
    <li>"The supervisor signs last, which issues the instructions for moving the slot labels."</li>
  </ol>
}
