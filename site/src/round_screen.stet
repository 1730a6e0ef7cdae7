// One round on a chosen day: its walking order, on the map and in its frame.
import editing { Draft }
import time { Date }
import ../../share/frame
import ../../share/round { Round }
import ../../share/town { Address }
import ../../share/walk { Leg }
import ../../src/account
import ../../src/people
import ../../src/rounds { RoundPlan }
import ./figure { Callout, Figure }
import ./frame_drawing { FrameDrawing, Label }
import ./layout { Heading, Shell }
import ./map_geometry
import ./round_card { RoundCard }
import ./rounds_screen { DayField }
import ./shelves_panel { ShelvesPanel }
import ./town_map { Doors, OtherDoors, TownMap }
import ./words

view RoundScreen(round: Round, edit day: Date? = none) at "/rounds/{round}" in Shell {
  live me = await Server.account.me()
  live everyone = await Server.rounds.plan(@day)
  live plan = @everyone.rounds[Int(round)]
  live legs = walk.legs(@plan.walk)

  <Heading eyebrow={words.day(@everyone.day)} title="{round.title()} · {round.district}">
    <DayField day={@everyone.day} on.choose={@day = value}/>
  </Heading>
  <div class="workbench">
    <div class="stack">
      <RoundCard plan={@plan} day={@day}/>
      <WalkingOrder legs={@legs}/>
      <ShelvesPanel plan={@plan}/>
      if @me.is_staff { <CarrierForm plan={@plan}/> }
    </div>
    <div class="stack">
      <RouteFigure plan={@plan} legs={@legs} new_houses={@everyone.new_houses}/>
      <Figure
        number={2}
        caption="The frame. The numbers mark where each part of the walking order begins."
      >
        <div class="frame">
          <FrameDrawing
            round={round}
            shelves={@plan.shelves}
            labels={@plan.walk.map(address => Label { address })}
            callouts={@legs.map(leg => leg.at)}
            description="{round.title()}'s frame"
          />
        </div>
      </Figure>
    </div>
  </div>
}

view WalkingOrder(legs: [Leg]) {
  <section class="panel stack">
    <h2>"Walking order"</h2>
    <ol class="legs">
      for leg in legs {
        <li>
          <span>{leg.title()}</span>
          <small class="muted">{frame.span_name(leg.at, leg.size())}</small>
        </li>
      }
    </ol>
  </section>
}

view RouteFigure(plan: RoundPlan, legs: [Leg], new_houses: [Address]) {
  <Figure number={1} caption="The walk, from the office and back. The numbers give its order.">
    <TownMap
      label="Map of {plan.round.title()}"
      route={plan.walk}
      class="round-{plan.round.number}"
    >
      <OtherDoors new_houses={new_houses} besides={plan.walk}/>
      <Doors addresses={plan.walk}/>
      for i, leg in legs {
        <Callout
          number={i + 1}
          leader={map_geometry.leader_from(plan.walk[leg.at + leg.size() / 2])}
        />
      }
    </TownMap>
  </Figure>
}

view CarrierForm(plan: RoundPlan) {
  live everyone = Server.people.list()
  var draft = Draft.of(plan.carrier?.id)

  if @everyone is some(everyone) {
    <form
      class="panel screen-only"
      edits={edit @draft}
      key={plan.round}
      on.submit={await Server.rounds.assign(plan.round, form)}
    >
      <label>
        "Who walks this round"
        <select value={edit @draft}>
          <option value="">"Nobody"</option>
          for person in everyone if person.role is :carrier and not person.is_disabled {
            <option value={person.id}>{person.name}</option>
          }
        </select>
      </label>
      <button>"Save carrier"</button>
    </form>
  }
}
