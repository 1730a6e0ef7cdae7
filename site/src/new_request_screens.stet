// Asking to hand over a stretch, or to add new houses. Both screens have the same form.
import editing { Draft }
import router
import ../../share/proposal { Proposal }
import ../../share/round { Round }
import ../../share/town { Stretch }
import ../../src/proposals { Choices }
import ./effect { Effect, effect_if_asked }
import ./layout { Heading, Shell }
import ./receiver_picker { ReceiverPicker, suggestion }
import ./request_form_parts { DateAndNote, FormFigures }
import ./stretch_picker { StretchPicker }

view HandOverScreen(from: Round) at "/rounds/{from}/hand-over" in Shell {
  live choices = await Server.proposals.choices(from)

  <Heading eyebrow="{from.title()} · {from.district}" title="Hand over a stretch"/>
  <NewRequestForm choices={@choices}/>
}

view NewHousesScreen() at "/new-houses" in Shell {
  live choices = await Server.proposals.choices_for_houses()

  <Heading eyebrow="Alderwick delivery office" title="Add new houses"/>
  <NewRequestForm choices={@choices}/>
}

view NewRequestForm(choices: Choices) {
  var draft = Draft<Proposal>.blank()

  // This is kept, and not worked out from `choices`, so that nobody else's change can swap it.
  var shown_round: Round? = none
  var is_round_chosen = false
  live stretch = @draft.stretch.value()
  live receiver = @shown_round.map(round => choices.receivers[Int(round)])
  live is_lost = @receiver?.can_receive == false
  live effect: Effect? = if @stretch is some(stretch)
      and @receiver is some(receiver)
      and not @is_lost {
    effect_if_asked(choices, stretch, receiver)
  } else {
    none
  }

  // A suggestion follows the addresses. But once a round is lost, only a choice replaces it.
  fn choose_stretch(chosen: Stretch) {
    @draft.stretch.set(chosen)
    if not @is_round_chosen and not @is_lost { @shown_round = suggestion(choices, chosen) }
  }

  // There may have been no round to suggest when the addresses were chosen.
  task suggest_first_round {
    run while @shown_round is none
    restart on choices

    if @stretch is some(stretch) { @shown_round = suggestion(choices, stretch) }
  }

  // `to` is the radio buttons' field, whose name groups them and brings a choice back after a
  // reload. The request goes by `shown_round` instead, as the button and the figures do.
  fn send(proposal: Proposal, to: Round?) {
    _ = to
    round = @shown_round else return
    id = if choices.giver is some(giver) {
      await Server.proposals.propose(giver.round, round, proposal)
    } else {
      await Server.proposals.propose_houses(round, proposal)
    }

    router.push("/requests/{id}")
  }

  <div class="workbench">
    <form class="panel" edits={edit @draft} key={choices.giver?.round} on.submit={await send(form)}>
      <h2>"1. The addresses"</h2>
      <StretchPicker choices={choices} chosen={@stretch} on.choose={choose_stretch(value)}/>
      if @stretch is some(stretch) {
        <h2>"2. Who takes them"</h2>
        <ReceiverPicker
          choices={choices}
          stretch={stretch}
          shown={@receiver}
          on.choose={
            @shown_round = value
            @is_round_chosen = true
          }
        />
      }
      if @receiver is some(receiver) {
        <h2>"3. When"</h2>
        <DateAndNote
          starts_on={edit @draft.starts_on}
          note={edit @draft.note}
          choices={choices}
          receiver={receiver}
        />
        <button class="primary" disabled={@is_lost}>
          if @is_lost { "Send" } else { "Send to {receiver.carrier else "them"}" }
        </button>
      }
    </form>
    <FormFigures choices={choices} effect={@effect} on.choose={choose_stretch(value)}/>
  </div>
}
