// Changing a request, or sending it again. It may be changed on another screen meanwhile.
import editing { Draft }
import router
import ../../share/proposal { Revision }
import ../../src/proposals
import ../../src/requests
import ./effect { effect_if_asked, effect_of }
import ./layout { Heading, Shell }
import ./request_form_parts { DateAndNote, FormFigures }
import ./request_screen { Holdup }
import ./stretch_picker { StretchPicker }
import ./title_block { SideName }

view ChangeRequestScreen(id: Text) at "/requests/{id}/change" in Shell {
  live sheet = await Server.requests.sheet(id)
  live choices = await Server.proposals.choices_to_revise(id)
  live saved = @sheet.summary.proposal
  var draft = Draft.of(Revision(@saved))
  var is_pick_overtaken = false
  live stretch = @draft.picked.value() else @saved.stretch
  live receiver = @choices.receivers[Int(@sheet.summary.receiver.round)]
  live is_changed = @stretch != @saved.stretch or @draft.starts_on.value() != @saved.starts_on

  // New addresses or a new date would clear the place that was chosen.
  live effect = if @is_changed {
    some(effect_if_asked(@choices, @stretch, @receiver))
  } else {
    effect_of(@sheet)
  }

  task notice_new_addresses {
    restart on @saved.stretch

    @is_pick_overtaken = @draft.picked.value() is not none
  }

  <Heading eyebrow="Request {id}" title="Change the request"/>
  <Holdup sheet={@sheet}/>
  <div class="workbench">
    <form
      class="panel"
      edits={edit @draft}
      key={id}
      on.submit={
        await Server.proposals.revise(id, form)
        router.push("/requests/{id}")
      }
    >
      <h2>"1. The addresses"</h2>
      <StretchPicker choices={@choices} chosen={@stretch} on.choose={@draft.picked.set(value)}/>
      <h2>"2. Who takes them"</h2>
      <p>
        <SideName round={@receiver.before.round} carrier={@receiver.carrier}/>
        <br/>
        <small class="muted">"To ask someone else, withdraw this and make a new request."</small>
      </p>
      <h2>"3. When"</h2>
      <DateAndNote
        starts_on={edit @draft.starts_on}
        note={edit @draft.note}
        choices={@choices}
        receiver={@receiver}
      />
      if @is_pick_overtaken and @stretch != @saved.stretch {
        <p class="alert warning" role="alert">
          "This request has changed on another screen. It's now {@saved.stretch.title()}. Your choice is kept here."
        </p>
      }
      if @is_changed and not @sheet.signatures.is_empty() {
        <p class="alert warning">
          "Saving this clears {@sheet.signatures.size.with_noun("signature", "signatures")}."
        </p>
      }
      <footer>
        <button type="button" on.click={router.push("/requests/{id}")}>"Cancel"</button>
        <button class="primary">
          if @sheet.summary.stage is :sent_back { "Send it again" } else { "Save" }
        </button>
      </footer>
    </form>
    <FormFigures choices={@choices} effect={@effect} on.choose={@draft.picked.set(value)}/>
  </div>
}
