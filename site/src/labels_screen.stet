// The instructions for moving an approved request's slot labels, to follow on paper or on a phone.
import icons { Icon }
import locale
import ../../share/frame { slot_name, slots_name }
import ../../share/handover { Walks }
import ../../share/labels { HouseInstructions, LabelMove }
import ../../share/round { Round }
import ../../share/town { Address, Stretch }
import ../../src/decisions
import ../../src/requests { Sheet }
import ./effect { Effect, RoundChange, effect_of }
import ./frame_figure { FrameFigures }
import ./layout { Heading, Shell }
import ./request_kind { wording_for }
import ./title_block { TitleBlock }
import ./words

view LabelsScreen(id: Text) at "/requests/{id}/labels" in Shell {
  live sheet = await Server.requests.sheet(id)

  <Heading
    eyebrow="Request {id} · {@sheet.summary.proposal.stretch.title()}"
    title="Moving the slot labels"
  >
    <a class="button ghost" href="/requests/{id}">
      <Icon name={icons.arrow_left}/>"Back to the request"
    </a>
    <button on.click={Window.print()}><Icon name={icons.printer}/>"Print"</button>
  </Heading>
  <TitleBlock sheet={@sheet}/>
  if @sheet.summary.stage.is_approved() and effect_of(@sheet) is some(approved) {
    <Procedure sheet={@sheet} effect={approved}/>
    <FrameFigures effect={approved}/>
  } else {
    <p class="empty">
      "The instructions are only issued once the supervisor has approved the move."
    </p>
  }
}

view Procedure(sheet: Sheet, effect: Effect) {
  <ol class="panel procedure">
    <li>
      <h2>{wording_for(effect.giver).first_step}</h2>
      <p>
        "Work after the last sort before {words.day(sheet.summary.proposal.starts_on)}. {first_check(effect)}, an earlier move's labels have to be done first."
      </p>
      if not sheet.earlier_moves.is_empty() { <EarlierMoves ids={sheet.earlier_moves}/> }
    </li>
    if effect.giver is some(giver) {
      <HandoverSteps giver={giver} receiver={effect.receiver}/>
    } else {
      <NewHouseSteps houses={effect.stretch} receiver={effect.receiver}/>
    }
    <li>
      <h2>"Check your work"</h2>
      <p>"{counts_after(effect)}, with no gaps."</p>
      <Completion sheet={sheet}/>
    </li>
  </ol>
}

fn first_check(effect: Effect) -> Text {
  changes = effect.rounds()
  counts = List.filled_by(changes.size, i => {
    (change, unit) = (changes[i], if i == 0 { " labels" } else { "" })
    "{change.round.title()} should have {change.before.size}{unit} (Fig. {effect.figures_of(change).frame_before})"
  })

  "{counts.join(" and ")}. If {if changes.size == 1 { "it" } else { "either" }} differs from its figure"
}

fn counts_after(effect: Effect) -> Text {
  changes = effect.rounds()
  counts = List.filled_by(changes.size, i => {
    (change, count) = (changes[i], changes[i].after.size)
    has = if i == 0 { "now has {count} labels" } else { "has {count}" }
    "{change.round.title()} {has} (Fig. {effect.figures_of(change).frame_after})"
  })

  counts.join(" and ")
}

view EarlierMoves(ids: [Text]) {
  <p class="alert warning">
    <span>
      "Still to be done before this one: "
      for i, id in ids key id {
        if i > 0 { ", " }
        <a href="/requests/{id}/labels">{id}</a>
      }
      "."
    </span>
  </p>
}

view HandoverSteps(giver: RoundChange, receiver: RoundChange) {
  (from, to) = (giver.round.title(), receiver.round.title())
  instructions = labels.instructions(
    Walks { giver: giver.before, receiver: receiver.before },
    Walks { giver: giver.after, receiver: receiver.after },
  )

  for instruction in instructions {
    (count, sources, targets) = outline(instruction.labels)
    match instruction.operation {
      :open_gap => <OpenGap round={receiver.round} moves={instruction.labels}/>
      :carry_over => <li>
        <h2>"Carry the stretch over"</h2>
        <p>"Move {count} from {from}'s {sources} to {to}'s {targets}."</p>
        <Checklist class="carry_over" moves={instruction.labels}/>
      </li>
      :close_gap => <li>
        <h2>"Close the gap in {from}'s frame"</h2>
        <p>"Move {count} from {sources} to {targets}. Work down each column of this list."</p>
        <Checklist class="close_gap" moves={instruction.labels}/>
      </li>
    }
  }
}

view NewHouseSteps(houses: Stretch, receiver: RoundChange) {
  HouseInstructions { opening, written } =
    labels.instructions_for_houses(houses, receiver.before, receiver.after)
  count = written.size.with_noun("label", "labels")

  if not opening.is_empty() { <OpenGap round={receiver.round} moves={opening}/> }
  <li>
    <h2>"Write the new labels"</h2>
    <p>"Write {count} for {receiver.round.title()}'s {slots_name(written.map(it => it.slot))}."</p>
    <ol class="checklist">
      for label in written key label.address.number {
        <CheckLine address={label.address} slots={slot_name(label.slot)}/>
      }
    </ol>
  </li>
}

view OpenGap(round: Round, moves: [LabelMove]) {
  (count, sources, targets) = outline(moves)

  <li>
    <h2>"Open a gap in {round.title()}'s frame"</h2>
    <p>
      "Move {count} from {sources} to {targets}. Work down each column of this list, so that each goes into an empty slot."
    </p>
    <Checklist class="open_gap" moves={moves}/>
  </li>
}

// How many labels move, the slots that they leave, and the slots that they go to.
fn outline(moves: [LabelMove]) -> (Text, Text, Text) {
  (
    moves.size.with_noun("label", "labels"),
    slots_name(moves.map(it => it.from).sorted()),
    slots_name(moves.map(it => it.to).sorted()),
  )
}

view Checklist(moves: [LabelMove], ...ol) {
  <ol class="checklist" ...>
    for label in moves key label.from {
      <CheckLine address={label.address} slots="{slot_name(label.from)} → {slot_name(label.to)}"/>
    }
  </ol>
}

// The tick only keeps the reader's place, and isn't saved.
view CheckLine(address: Address, slots: Str) {
  var is_done = false

  <li>
    <label>
      <input type="checkbox" checked={edit @is_done}/>
      <span>"{address.title()} "</span>
      <b>{slots}</b>
    </label>
  </li>
}

view Completion(sheet: Sheet) {
  if sheet.history.first_where(line => line.deed is :moved_labels) is some(line) {
    <p class="alert success">
      "{line.name} recorded that the labels were moved, on {locale.date_time(line.at)}."
    </p>
  } else if sheet.summary.task == :move_labels {
    <button
      class="primary screen-only"
      on.click={await Server.decisions.record_labels(sheet.summary.id)}
    >
      "The labels have been moved"
    </button>
  } else if sheet.labels_obstacle is some(reason) {
    <p class="alert warning">{reason}</p>
  } else {
    <p class="muted">"Then tell the sorting lead, who records that it's done."</p>
  }
}
