// Asking to hand over a stretch or to add new houses, and changing that request. The figures follow
// the form.
import editing { Draft }
import router
import time { Date }
import ../../share/round { Round }
import ../../share/town { Address, Stretch }
import ../../src/proposals { Choices, Note, Proposal, Receiver, Revision }
import ../../src/requests
import ./effect { Effect, effect_of }
import ./figure { Figure }
import ./layout { Field, Heading, Shell }
import ./move_figures { MoveFigures }
import ./receiver_picker { ReceiverPicker, preview, suggestion }
import ./request_screen { Holdup }
import ./stretch_picker { StretchPicker, free_stretch_around }
import ./title_block { SideName }
import ./town_map { Doors, OtherDoors, TownMap }

view NewRequest(from: Round) at "/rounds/{from}/hand-over" in Shell {
  live choices = await Server.proposals.choices(from)

  <Heading eyebrow="{from.title()} · {from.district}" title="Hand over a stretch"/>
  <RequestForm choices={@choices}/>
}

view NewHouses() at "/new-houses" in Shell {
  live choices = await Server.proposals.choices_for_houses()

  <Heading eyebrow="Alderwick delivery office" title="Add new houses"/>
  <RequestForm choices={@choices}/>
}

view RequestForm(choices: Choices) {
  var draft = Draft<Proposal>.blank()

  // This is kept, and not worked out from `choices`, so that nobody else's change can swap it.
  var shown_round: Round? = none
  var is_chosen = false
  live stretch = @draft.stretch.value()
  live receiver = @shown_round.map(round => choices.receivers[Int(round)])
  live is_lost = @receiver?.can_receive == false
  live effect: Effect? = if @stretch is some(stretch)
      and @receiver is some(receiver)
      and not @is_lost {
    preview(choices, stretch, receiver)
  } else {
    none
  }

  // A suggestion follows the addresses. But once a round is lost, only a choice replaces it.
  fn choose_stretch(chosen: Stretch) {
    @draft.stretch.set(chosen)
    if not @is_chosen and not @is_lost { @shown_round = suggestion(choices, chosen) }
  }

  // There may have been no round to suggest when the addresses were chosen.
  task suggest_first_round {
    run while @shown_round is none
    restart on choices

    if @stretch is some(stretch) { @shown_round = suggestion(choices, stretch) }
  }

  // It goes to the round that the button and the figures show, so the field "to" isn't read.
  fn send(proposal: Proposal) {
    to = @shown_round else return
    id = if choices.giver is some(giver) {
      await Server.proposals.propose(giver.round, to, proposal)
    } else {
      await Server.proposals.propose_houses(to, proposal)
    }

    router.push("/requests/{id}")
  }

  <div class="workbench">
    <form class="panel" edits={edit @draft} key={choices.giver?.round} on.submit={await send(form)}>
      <h2>"1. The addresses"</h2>
      <StretchPicker choices={choices} chosen={@stretch} on.choose={choose_stretch(value)}/>
      if @stretch is some(stretch) {
        <h2>"2. Who takes them"</h2>
        <ReceiverPicker
          choices={choices}
          stretch={stretch}
          shown={@receiver}
          on.choose={
            @shown_round = value
            @is_chosen = true
          }
        />
      }
      if @receiver is some(receiver) {
        <h2>"3. When"</h2>
        <DateAndNote
          starts_on={edit @draft.starts_on}
          note={edit @draft.note}
          choices={choices}
          receiver={receiver}
        />
        <button class="primary" disabled={@is_lost}>
          if @is_lost { "Send" } else { "Send to {receiver.carrier else "them"}" }
        </button>
      }
    </form>
    <Preview choices={choices} effect={@effect} on.choose={choose_stretch(value)}/>
  </div>
}

view ChangeRequest(id: Text) at "/requests/{id}/change" in Shell {
  live sheet = await Server.requests.sheet(id)
  live choices = await Server.proposals.choices_to_revise(id)
  live saved = @sheet.summary.proposal
  var draft =
    Draft.of(Revision { stretch: @saved.stretch, starts_on: @saved.starts_on, note: @saved.note })
  var is_pick_overtaken = false
  live stretch = @draft.picked.value() else @saved.stretch
  live receiver = @choices.receivers[Int(@sheet.summary.receiver.round)]
  live is_changed = @stretch != @saved.stretch or @draft.starts_on.value() != @saved.starts_on

  // New addresses or a new date would clear the place that was chosen.
  live effect = if @is_changed {
    some(preview(@choices, @stretch, @receiver))
  } else {
    effect_of(@sheet)
  }

  task notice_new_addresses {
    restart on @saved.stretch

    @is_pick_overtaken = @draft.picked.value() is not none
  }

  <Heading eyebrow="Request {id}" title="Change the request"/>
  <Holdup sheet={@sheet}/>
  <div class="workbench">
    <form
      class="panel"
      edits={edit @draft}
      key={id}
      on.submit={
        await Server.proposals.revise(id, form)
        router.push("/requests/{id}")
      }
    >
      <h2>"1. The addresses"</h2>
      <StretchPicker choices={@choices} chosen={@stretch} on.choose={@draft.picked.set(value)}/>
      <h2>"2. Who takes them"</h2>
      <p>
        <SideName round={@receiver.before.round} carrier={@receiver.carrier}/>
        <br/>
        <small class="muted">"To ask someone else, withdraw this and make a new request."</small>
      </p>
      <h2>"3. When"</h2>
      <DateAndNote
        starts_on={edit @draft.starts_on}
        note={edit @draft.note}
        choices={@choices}
        receiver={@receiver}
      />
      if @is_pick_overtaken and @stretch != @saved.stretch {
        <p class="alert warning" role="alert">
          "This request has changed on another screen. It's now {@saved.stretch.title()}. Your choice is kept here."
        </p>
      }
      if @is_changed and not @sheet.signatures.is_empty() {
        <p class="alert warning">
          "Saving this clears {@sheet.signatures.size.with_noun("signature", "signatures")}."
        </p>
      }
      <footer>
        <button type="button" on.click={router.push("/requests/{id}")}>"Cancel"</button>
        <button class="primary">
          if @sheet.summary.stage is :sent_back { "Send it again" } else { "Save" }
        </button>
      </footer>
    </form>
    <Preview choices={@choices} effect={@effect} on.choose={@draft.picked.set(value)}/>
  </div>
}

view DateAndNote(
  edit starts_on: Draft<Date>,
  edit note: Draft<Note>,
  choices: Choices,
  receiver: Receiver,
) {
  <Field
    label="Start date"
    type="date"
    value={edit @starts_on}
    min="{receiver.earliest_start}"
    max="{choices.latest_start}"
    required
  />
  <div>
    <label>"Note (optional)" <textarea rows="2" value={edit @note}></textarea></label>
  </div>
}

// Until there's a move to draw, this is a map of the round to choose from.
view Preview(choices: Choices, effect: Effect?, on.choose: Stretch) {
  fn pick(door: Address) { on.choose(free_stretch_around(choices, door) else return) }

  if effect is some(shown) {
    <MoveFigures effect={shown} new_houses={choices.new_houses} on.pick={pick(value)}/>
  } else if choices.giver is some(giver) {
    <Figure number={1} caption="Your round. Choose a street, or press one of its houses here.">
      <TownMap label="Map of your round" route={giver.walk} class="round-{giver.round.number}">
        <OtherDoors new_houses={choices.new_houses} besides={giver.walk}/>
        <Doors addresses={giver.walk} style.cursor="pointer" on.pick={pick(value)}/>
      </TownMap>
    </Figure>
  } else {
    <Figure number={1} caption="Every round. Choose a street to see its new houses here.">
      <TownMap label="Map of every round">
        for other in choices.receivers key other.before.round {
          <Doors class="round-{other.before.round.number}" addresses={other.before.walk}/>
        }
      </TownMap>
    </Figure>
  }
}
