// A move's figures: the map, and each round's walking time and frame, before and after.
import ../../share/town { Address }
import ../../share/walk
import ./effect { Effect }
import ./figure { Callout, Figure }
import ./frame_figure { FrameFigures }
import ./layout { RoundTag }
import ./map_geometry
import ./request_kind { wording_for }
import ./time_figure { TimeFigure }
import ./town_map { Doors, MovingStretch, OtherDoors, TownMap }
import ./words

// `on.pick` hears a click on a door that the giver is keeping.
pub view MoveFigures(effect: Effect, new_houses: [Address], on.pick: Address) {
  <div class="stack">
    <MapFigure effect={effect} new_houses={new_houses} on.pick={on.pick(value)}/>
    <TimeFigures effect={effect}/>
    <FrameFigures effect={effect}/>
  </div>
}

view MapFigure(effect: Effect, new_houses: [Address], on.pick: Address) {
  Effect { receiver, stretch, placement, .. } = effect
  to = receiver.round
  place = if effect.is_place_chosen {
    "Walked"
  } else {
    "No place has been chosen, so these figures use the quickest:"
  }

  legend = [
    "{stretch.title()}, {words.addresses(stretch.size())}",
    "{place} {words.placement(placement)}",
  ]

  subject = wording_for(effect.giver).subject
  label = "Map of {if effect.giver is none { to.title() } else { "both rounds" }}"

  <Figure number={1} caption="{subject}, with {to.title()}'s new walk shaded" legend={legend}>
    <p class="row">
      if effect.giver is some(giver) {
        <RoundTag round={giver.round}/>"hands over to"
      } else {
        "New houses on"
      }
      <RoundTag round={to}/>
    </p>
    <TownMap label={label} route={receiver.after} class="round-{to.number}">
      <OtherDoors new_houses={new_houses} besides={effect.rounds().flat_map(it => it.after)}/>
      if effect.giver is some(giver) {
        <Doors class="round-{giver.round.number}" addresses={giver.after} on.pick={on.pick(value)}/>
      }
      <Doors class="round-{to.number}" addresses={receiver.before}/>
      <MovingStretch number={1} stretch={stretch}/>
      <Callout number={2} leader={map_geometry.leader_from(placement.after)}/>
    </TownMap>
  </Figure>
}

view TimeFigures(effect: Effect) {
  changes = effect.rounds()
  times = changes.map(it => (walk.timing(it.before), walk.timing(it.after)))
  longest = times.map(((before, after)) => max(before.total(), after.total())).max() else 0

  <div class="pair">
    for i, change in changes key i {
      <TimeFigure
        number={effect.figures_of(change).time}
        round={change.round}
        before={times[i].0}
        after={times[i].1}
        hours={max(4, longest.ceil_div(60))}
      />
    }
  </div>
}
