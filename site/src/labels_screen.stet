// The instructions for moving an approved request's slot labels, to follow on paper or on a phone.
import icons { Icon }
import locale
import ../../share/frame { slot_name, slots_name }
import ../../share/handover { Walks }
import ../../share/labels { Instruction, LabelMove }
import ../../src/decisions
import ../../src/requests { Sheet }
import ./effect { Effect, effect_of }
import ./frame_figure { FrameFigures }
import ./layout { Heading, Shell }
import ./title_block { TitleBlock }
import ./words

view LabelsScreen(id: Text) at "/requests/{id}/labels" in Shell {
  live sheet = await Server.requests.sheet(id)

  <Heading
    eyebrow="Request {id} · {@sheet.summary.proposal.stretch.title()}"
    title="Moving the slot labels"
  >
    <a class="button ghost" href="/requests/{id}">
      <Icon name={icons.arrow_left}/>"Back to the request"
    </a>
    <button on.click={Window.print()}><Icon name={icons.printer}/>"Print"</button>
  </Heading>
  <TitleBlock sheet={@sheet}/>
  if @sheet.summary.stage.is_approved() and effect_of(@sheet) is some(approved) {
    <Procedure sheet={@sheet} effect={approved}/>
    <FrameFigures effect={approved}/>
  } else {
    <p class="empty">
      "The instructions are only issued once the supervisor has approved the move."
    </p>
  }
}

view Procedure(sheet: Sheet, effect: Effect) {
  <ol class="panel procedure">
    <li>
      <h2>
        {if effect.giver is none { "Check the frame" } else { "Check both frames" }}
      </h2>
      <p>
        "Work after the last sort before {words.day(sheet.summary.proposal.starts_on)}. {first_check(effect)}, an earlier move's labels have to be done first."
      </p>
      if not sheet.earlier_moves.is_empty() { <EarlierMoves ids={sheet.earlier_moves}/> }
    </li>
    for instruction in instructions_of(effect) {
      <Operation instruction={instruction} effect={effect}/>
    }
    <li>
      <h2>"Check your work"</h2>
      <p>"{counts_after(effect)}, with no gaps."</p>
      <Completion sheet={sheet}/>
    </li>
  </ol>
}

fn instructions_of(effect: Effect) -> List<Instruction> {
  Effect { giver, receiver, doors, .. } = effect
  labels.instructions(
    Walks { giver: giver?.before else doors, receiver: receiver.before },
    Walks { giver: giver?.after else [], receiver: receiver.after },
  )
}

fn first_check(effect: Effect) -> Text {
  changes = effect.rounds()
  counts = List.filled_by(changes.size, i => {
    (change, unit) = (changes[i], if i == 0 { " labels" } else { "" })
    "{change.round.title()} should have {change.before.size}{unit} (Fig. {effect.figures_of(change).frame_before})"
  })

  "{counts.join(" and ")}. If {if changes.size == 1 { "it" } else { "either" }} differs from its figure"
}

fn counts_after(effect: Effect) -> Text {
  changes = effect.rounds()
  counts = List.filled_by(changes.size, i => {
    (change, count) = (changes[i], changes[i].after.size)
    has = if i == 0 { "now has {count} labels" } else { "has {count}" }
    "{change.round.title()} {has} (Fig. {effect.figures_of(change).frame_after})"
  })

  counts.join(" and ")
}

view EarlierMoves(ids: [Text]) {
  <p class="alert warning">
    <span>
      "Still to be done before this one: "
      for i, id in ids key id {
        if i > 0 { ", " }
        <a href="/requests/{id}/labels">{id}</a>
      }
      "."
    </span>
  </p>
}

view Operation(instruction: Instruction, effect: Effect) {
  receiver = effect.receiver.round.title()
  is_new = effect.giver is none and instruction.operation is :carry_over
  count = instruction.labels.size.with_noun("label", "labels")
  sources = slots_name(instruction.labels.map(it => it.from).sorted())
  targets = slots_name(instruction.labels.map(it => it.to).sorted())

  <li>
    match instruction.operation {
      :open_gap => {
        <h2>"Open a gap in {receiver}'s frame"</h2>
        <p>
          "Move {count} from {sources} to {targets}. Work down each column of this list, so that each goes into an empty slot."
        </p>
      }
      :carry_over if effect.giver?.round is some(giver) => {
        <h2>"Carry the stretch over"</h2>
        <p>"Move {count} from {giver.title()}'s {sources} to {receiver}'s {targets}."</p>
      }
      :carry_over => {
        <h2>"Write the new labels"</h2>
        <p>"Write {count} for {receiver}'s {targets}."</p>
      }
      :close_gap => {
        giver = effect.giver?.round else panic("new houses leave no gap")
        <h2>"Close the gap in {giver.title()}'s frame"</h2>
        <p>"Move {count} from {sources} to {targets}. Work down each column of this list."</p>
      }
    }
    <ol class="checklist {instruction.operation.name}">
      for label in instruction.labels key label.from { <CheckLine label={label} is_new={is_new}/> }
    </ol>
  </li>
}

// The tick only keeps the reader's place, and isn't saved.
view CheckLine(label: LabelMove, is_new: Bool) {
  var is_done = false

  <li>
    <label>
      <input type="checkbox" checked={edit @is_done}/>
      <span>"{label.address.title()} "</span>
      <b>
        if not is_new { "{slot_name(label.from)} → " }
        {slot_name(label.to)}
      </b>
    </label>
  </li>
}

view Completion(sheet: Sheet) {
  if sheet.history.first_where(line => line.deed is :moved_labels) is some(line) {
    <p class="alert success">
      "{line.name} recorded that the labels were moved, on {locale.date_time(line.at)}."
    </p>
  } else if sheet.summary.task == :move_labels {
    <button
      class="primary screen-only"
      on.click={await Server.decisions.record_labels(sheet.summary.id)}
    >
      "The labels have been moved"
    </button>
  } else if sheet.labels_obstacle is some(reason) {
    <p class="alert warning">{reason}</p>
  } else {
    <p class="muted">"Then tell the sorting lead, who records that it's done."</p>
  }
}
