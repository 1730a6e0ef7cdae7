// One request: what it asks for, who has signed it, and what it would do to its rounds.
import calls
import icons { Icon }
import widgets/dialog
import ../../share/handover { Placement }
import ../../src/decisions
import ../../src/requests { Sheet }
import ./effect { effect_of }
import ./history { History }
import ./layout { Heading, Shell }
import ./move_figures { MoveFigures }
import ./request_kind { wording_for }
import ./signing_panel { SigningPanel }
import ./title_block { TitleBlock }
import ./words

view RequestScreen(id: Text) at "/requests/{id}" in Shell {
  live sheet = await Server.requests.sheet(id)
  var trial: Placement? = none
  live wording = wording_for(@sheet.summary.giver)
  live shown = effect_of(@sheet, @trial)

  <Heading eyebrow="Request {id}" title={@sheet.summary.proposal.stretch.title()}>
    <button class="ghost" on.click={Window.print()}><Icon name={icons.printer}/>"Print"</button>
    if @sheet.may_withdraw { <WithdrawButton sheet={@sheet}/> }
    if @sheet.may_revise {
      <a class="button" class.primary={@sheet.summary.task == :revise} href="/requests/{id}/change">
        <Icon name={icons.pencil}/>"Change request"
      </a>
    }
  </Heading>
  <TitleBlock sheet={@sheet}/>
  <Holdup sheet={@sheet}/>
  <div class="workbench">
    <div class="stack screen-only">
      if @sheet.summary.task is some(:sign(step)) and @shown is some(shown) {
        <SigningPanel sheet={@sheet} step={step} effect={shown} on.try_place={@trial = value}/>
      }
      if @sheet.summary.stage.is_approved() {
        <section class="panel stack">
          <h2>"Approved"</h2>
          <p>
            "{@sheet.summary.receiver.round.title()} delivers this stretch from {words.day(@sheet.summary.proposal.starts_on)}."
          </p>
          <a class="button primary" href="/requests/{id}/labels">"Label instructions"</a>
        </section>
      }
      <History lines={@sheet.history} verb={@wording.verb}/>
    </div>
    if @shown is some(shown) {
      <MoveFigures effect={shown} new_houses={@sheet.new_houses}/>
    } else {
      <p class="empty">{@wording.withdrawn}</p>
    }
  </div>
}

// Says why the request has stopped, if it has.
pub view Holdup(sheet: Sheet) {
  if sheet.history.last() is some(line) and line.deed is :sent_back(reason) {
    <p class="alert warning">"{line.name} sent this back: “{reason}”"</p>
  } else if sheet.obstacle is some(reason) {
    <p class="alert warning">"This can't be signed as it stands. {reason}"</p>
  }
}

view WithdrawButton(sheet: Sheet) {
  live decision = calls.deciding_on(sheet.version)

  fn withdraw() {
    if await dialog.confirm(
      "Withdraw this request?",
      detail: wording_for(sheet.summary.giver).if_withdrawn,
      accept: "Withdraw it",
      is_destructive: true,
    ) {
      await Server.decisions.withdraw(@decision.seen)
    }
  }

  <button class="ghost" on.click={await withdraw()}><Icon name={icons.ban}/>"Withdraw"</button>
}
