// What the person whose turn it is sees: the question that's theirs to answer, and their buttons.
import calls { Seen }
import time { Date }
import widgets/dialog
import widgets/toasts
import ../../share/frame
import ../../share/handover { Placement }
import ../../share/signing { Step }
import ../../share/town { Address }
import ../../share/walk
import ../../src/decisions { Reason }
import ../../src/requests { Sheet, Summary, Version, Warning }
import ./effect { Effect, RoundChange }
import ./layout { RoundTag }
import ./placement_picker { PlacementPicker }
import ./words

table question(step: Step) -> Str {
  :agree   => "Where does it fit?"
  :confirm => "Does the frame have room?"
  :approve => "Approve this move?"
}

table answer(step: Step) -> Str {
  :agree   => "Agree and sign"
  :confirm => "Confirm and sign"
  :approve => "Approve and sign"
}

pub view SigningPanel(sheet: Sheet, step: Step, effect: Effect, on.try_place: Placement) {
  live decision = calls.deciding_on(sheet.version)
  var is_sending_back = false

  <section class="panel urgent stack">
    <hgroup><p class="eyebrow">"Your turn"</p><h2>{question(step)}</h2></hgroup>
    match step {
      :agree => <PlacementPicker effect={effect} on.choose={on.try_place(value)}/>
      :confirm => <SlotCount effect={effect}/>
      :approve => <Outcome effect={effect}/>
    }
    if sheet.warning is some(warning) {
      <DateWarning effect={effect} starts_on={sheet.summary.proposal.starts_on} warning={warning}/>
    }
    <div class="row">
      <button
        class="primary"
        disabled={sheet.obstacle is not none or not effect.is_place_chosen}
        on.click={await sign(step, @decision.seen, effect.placement)}
      >
        {answer(step)}
      </button>
      <button on.click={@is_sending_back = true}>"Send back…"</button>
    </div>
  </section>
  if @is_sending_back {
    <SendBackDialog
      author={sheet.author}
      on.close={@is_sending_back = false}
      on.send={await Server.decisions.send_back(@decision.seen, value)}
    />
  }
}

fn sign(step: Step, seen: Seen<Version>, placement: Placement) {
  match step {
    :agree => await Server.decisions.agree(seen, placement)
    :confirm => await Server.decisions.confirm(seen)
    :approve => await Server.decisions.approve(seen)
  }

  toasts.show("You've signed request {seen.value.id}.", kind: :success)
}

view SlotCount(effect: Effect) {
  RoundChange { round, shelves, before, after } = effect.receiver
  capacity = frame.capacity(shelves)
  spare = capacity - after.size
  figure = effect.figures_of(effect.receiver).frame_after

  <dl class="sum">
    <div><dt>"Slots in {round.title()}'s frame"</dt><dd>"{capacity}"</dd></div>
    <div><dt>"In use before this move"</dt><dd>"{before.size}"</dd></div>
    <div><dt>"Needed for the stretch"</dt><dd>"{effect.stretch.size()}"</dd></div>
    <div class="result" class.danger={spare < 0}>
      <dt>
        if spare < 0 { "Short by" } else { "Spare afterward" }
        " ("
        <a href="#figure-{figure}">"Fig. {figure}"</a>")"
      </dt>
      <dd>"{spare.abs()}"</dd>
    </div>
  </dl>
}

view Outcome(effect: Effect) {
  <dl class="sum">
    for change in effect.rounds() key change.round { <TimeChange change={change}/> }
  </dl>
  <p class="muted">
    "Yours is the last signature. It issues the label instructions, and can't be taken back."
  </p>
}

view TimeChange(change: RoundChange) {
  RoundChange { round, before, after, .. } = change

  <div>
    <dt><RoundTag round={round}/></dt>
    <dd>
      "{words.duration(walk.timing(before).total())} → {words.duration(walk.timing(after).total())}"
    </dd>
  </div>
}

view DateWarning(effect: Effect, starts_on: Date, warning: Warning) {
  numbers = effect.rounds().map(it => it.round.number).sorted().map(it => "{it}")
  rounds = "{if numbers.size == 1 { "Round" } else { "Rounds" }} {numbers.join(" and ")}"

  <div class="alert warning blocks" role="status">
    <p>"Once you approve, {rounds} can have no move that starts before {words.day(starts_on)}."</p>
    if not warning.blocked.is_empty() {
      <p>
        "{if warning.blocked.size == 1 { "This request" } else { "These requests" }} would need a new date:"
      </p>
      <ul>
        for other in warning.blocked {
          <li>
            <a href="/requests/{other.id}">{other.id}</a>
            " {other.stretch.title()} "
            <small>
              "{words.day(other.starts_on)} · {other.signatures.with_noun("signature", "signatures")}"
            </small>
          </li>
        }
      </ul>
    }
  </div>
}

view SendBackDialog(author: Str, on.close, on.send: Reason) {
  fn send(reason: Reason) { await on.send(reason) }

  <dialog.Dialog aria-label="Send this request back" on.close={on.close()}>
    <form on.submit={await send(form)}>
      <h2>"Send it back"</h2>
      <p>"It returns to {author}, and any signatures are cleared."</p>
      <div><label>"Reason" <textarea name="reason" rows="3" autofocus></textarea></label></div>
      <footer>
        <button type="button" on.click={on.close()}>"Cancel"</button>
        <button class="primary">"Send back"</button>
      </footer>
    </form>
  </dialog.Dialog>
}
