// A frame before or after a move, with a callout for each thing that the move does to it.
import ../../share/frame
import ../../share/round { Round }
import ../../share/town { Address, Stretch }
import ./effect { Effect, RoundChange }
import ./figure { Figure }
import ./frame_drawing { FrameDrawing, Label, Mark }

// Each round's frame, before and after.
pub view FrameFigures(effect: Effect) {
  for i, change in effect.rounds() key i {
    RoundChange { round, shelves, before, after } = change
    figures = effect.figures_of(change)

    <div class="pair">
      <FrameFigure
        number={figures.frame_before}
        round={round}
        shelves={shelves}
        stretch={effect.stretch}
        labels={marked(before, after)}
        when="before"
      />
      <FrameFigure
        number={figures.frame_after}
        round={round}
        shelves={shelves}
        stretch={effect.stretch}
        labels={marked(after, before)}
        when="after"
      />
    </div>
  }
}

view FrameFigure(
  number: Int,
  round: Round,
  shelves: Int,
  stretch: Stretch,
  labels: [Label],
  when: Str,
) {
  capacity = frame.capacity(shelves)
  caption = "{round.title()}'s frame {when}: {labels.size} labels, {capacity} slots"
  parts = parts_of(capacity, stretch, labels)

  <Figure number={number} caption={caption} legend={parts.map(part => "{part.name}, {part.place}")}>
    <FrameDrawing
      round={round}
      shelves={shelves}
      labels={labels}
      callouts={parts.map(part => part.slot)}
      description={caption}
    />
  </Figure>
}

// Marks each label by where it is on the other side of the move.
fn marked(addresses: [Address], other: [Address]) -> List<Label> {
  List.filled_by(addresses.size, slot => {
    mark: Mark = match other.find(addresses[slot]) {
      none => :moving
      some(other_slot) => if other_slot == slot { :stays } else { :shifted }
    }

    Label { address: addresses[slot], mark }
  })
}

// `slot` is the one that its callout points at.
data Part { name: Text, place: Text, slot: Int }

fn parts_of(capacity: Int, stretch: Stretch, labels: [Label]) -> List<Part> {
  var moving = List<Int>(), shifted = List<Int>(), spare = List<Int>()
  for slot in 0..max(capacity, labels.size) {
    match labels.get(slot)?.mark {
      some(:moving) => moving.push(slot)
      some(:shifted) => shifted.push(slot)
      some(:stays) => {}
      none => spare.push(slot)
    }
  }

  groups = [
    (stretch.title(), moving),
    (shifted.size.with_noun("label shifts", "labels shift"), shifted),
    ("{spare.size} spare", spare),
  ]
  var parts = groups.filter_map(((name, slots)) => some(Part {
    name,
    slot: try slots.first(),
    place: place_of(slots, capacity),
  }))

  if labels.size > capacity {
    parts.push(Part {
      name: "{labels.size - capacity} too many",
      place: "drawn below the frame",
      slot: labels.size - 1,
    })
  }

  parts.sorted_by(part => part.slot)
}

// A slot past the frame's end has no name.
fn place_of(slots: [Int], capacity: Int) -> Text {
  inside = slots.filter(slot => slot < capacity)
  if inside.is_empty() { return "past the last slot" }
  "{frame.slots_name(inside)}{if inside.size < slots.size { " and beyond" } else { "" }}"
}
