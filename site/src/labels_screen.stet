// The instructions for moving an approved request's slot labels, to follow on paper or on a phone.
import icons { Icon }
import locale
import ../../share/frame { slot_name, slots_name }
import ../../share/labels { Instruction, LabelMove }
import ../../src/decisions
import ../../src/requests { Sheet }
import ./effect { Effect, effect_of }
import ./frame_figure { FrameFigures }
import ./layout { Heading, Shell }
import ./title_block { TitleBlock }
import ./words

view LabelsScreen(id: Text) at "/requests/{id}/labels" in Shell {
  live sheet = await Server.requests.sheet(id)

  <Heading
    eyebrow="Request {id} · {@sheet.summary.proposal.stretch.title()}"
    title="Moving the slot labels"
  >
    <a class="button ghost" href="/requests/{id}">
      <Icon name={icons.arrow_left}/>"Back to the request"
    </a>
    <button on.click={Window.print()}><Icon name={icons.printer}/>"Print"</button>
  </Heading>
  <TitleBlock sheet={@sheet}/>
  if @sheet.summary.stage.is_approved() and effect_of(@sheet) is some(approved) {
    <Procedure sheet={@sheet} effect={approved}/>
    <FrameFigures first={4} effect={approved}/>
  } else {
    <p class="empty">
      "The instructions are only issued once the supervisor has approved the move."
    </p>
  }
}

view Procedure(sheet: Sheet, effect: Effect) {
  Effect { from, to, before, after, .. } = effect

  <ol class="panel procedure">
    <li>
      <h2>"Check both frames"</h2>
      <p>
        "Work after the last sort before {words.day(sheet.summary.proposal.starts_on)}. {from.title()} should have {before.giver.size} labels (Fig. 4) and {to.title()} should have {before.receiver.size} (Fig. 6). If either differs from its figure, an earlier move's labels have to be done first."
      </p>
      if not sheet.earlier_moves.is_empty() { <EarlierMoves ids={sheet.earlier_moves}/> }
    </li>
    for instruction in labels.instructions(before, after) {
      <Operation instruction={instruction} effect={effect}/>
    }
    <li>
      <h2>"Check your work"</h2>
      <p>
        "{from.title()} now has {after.giver.size} labels (Fig. 5) and {to.title()} has {after.receiver.size} (Fig. 7), with no gaps."
      </p>
      <Completion sheet={sheet}/>
    </li>
  </ol>
}

view EarlierMoves(ids: [Text]) {
  <p class="alert warning">
    <span>
      "Still to be done before this one: "
      for i, id in ids key id {
        if i > 0 { ", " }
        <a href="/requests/{id}/labels">{id}</a>
      }
      "."
    </span>
  </p>
}

view Operation(instruction: Instruction, effect: Effect) {
  (giver, receiver) = (effect.from.title(), effect.to.title())
  count = instruction.labels.size.with_noun("label", "labels")
  sources = slots_name(instruction.labels.map(it => it.from).sorted())
  targets = slots_name(instruction.labels.map(it => it.to).sorted())

  <li>
    match instruction.operation {
      :open_gap => {
        <h2>"Open a gap in {receiver}'s frame"</h2>
        <p>
          "Move {count} from {sources} to {targets}. Work down each column of this list, so that each goes into an empty slot."
        </p>
      }
      :carry_over => {
        <h2>"Carry the stretch over"</h2>
        <p>"Move {count} from {giver}'s {sources} to {receiver}'s {targets}."</p>
      }
      :close_gap => {
        <h2>"Close the gap in {giver}'s frame"</h2>
        <p>"Move {count} from {sources} to {targets}. Work down each column of this list."</p>
      }
    }
    <ol class="checklist {instruction.operation.name}">
      for label in instruction.labels key label.from { <CheckLine label={label}/> }
    </ol>
  </li>
}

// The tick only keeps the reader's place, and isn't saved.
view CheckLine(label: LabelMove) {
  var is_done = false

  <li>
    <label>
      <input type="checkbox" checked={edit @is_done}/>
      <span>"{label.address.title()} "</span>
      <b>"{slot_name(label.from)} → {slot_name(label.to)}"</b>
    </label>
  </li>
}

view Completion(sheet: Sheet) {
  if sheet.history.first_where(line => line.deed is :moved_labels) is some(line) {
    <p class="alert success">
      "{line.name} recorded that the labels were moved, on {locale.date_time(line.at)}."
    </p>
  } else if sheet.summary.task == :move_labels {
    <button
      class="primary screen-only"
      on.click={await Server.decisions.record_labels(sheet.summary.id)}
    >
      "The labels have been moved"
    </button>
  } else if sheet.labels_obstacle is some(reason) {
    <p class="alert warning">{reason}</p>
  } else {
    <p class="muted">"Then tell the sorting lead, who records that it's done."</p>
  }
}
