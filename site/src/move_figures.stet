// A move's seven figures: the map, both walking times, and both frames before and after. New
// houses have four, since they touch one round.
import ../../share/town { Address }
import ../../share/walk
import ./effect { Effect }
import ./figure { Callout, Figure }
import ./frame_figure { FrameFigures }
import ./layout { RoundTag }
import ./map_geometry
import ./time_figure { TimeFigure }
import ./town_map { Doors, MovingStretch, OtherDoors, TownMap }
import ./words

// `on.pick` hears a click on a door that the giver is keeping.
pub view MoveFigures(effect: Effect, new_houses: [Address], on.pick: Address) {
  <div class="stack">
    <MapFigure effect={effect} new_houses={new_houses} on.pick={on.pick(value)}/>
    <TimeFigures effect={effect}/>
    <FrameFigures effect={effect}/>
  </div>
}

view MapFigure(effect: Effect, new_houses: [Address], on.pick: Address) {
  Effect { from, to, stretch, placement, before, after, .. } = effect
  both_rounds = before.giver + before.receiver
  place = if effect.is_chosen {
    "Walked"
  } else {
    "No place has been chosen, so these figures use the quickest:"
  }

  legend = [
    "{stretch.title()}, {words.addresses(stretch.size())}",
    "{place} {words.placement(placement)}",
  ]

  subject = if from is none { "The new houses" } else { "The stretch" }
  label = if from is none { "Map of {to.title()}" } else { "Map of both rounds" }

  <Figure number={1} caption="{subject}, with {to.title()}'s new walk shaded" legend={legend}>
    <p class="row">
      if from is some(giver) { <RoundTag round={giver}/>"hands over to" } else { "New houses on" }
      <RoundTag round={to}/>
    </p>
    <TownMap label={label} route={after.receiver} class="round-{to.number}">
      <OtherDoors new_houses={new_houses} besides={both_rounds}/>
      if from is some(giver) {
        <Doors class="round-{giver.number}" addresses={after.giver} on.pick={on.pick(value)}/>
      }
      <Doors class="round-{to.number}" addresses={before.receiver}/>
      <MovingStretch number={1} stretch={stretch}/>
      <Callout number={2} leader={map_geometry.leader_from(placement.after)}/>
    </TownMap>
  </Figure>
}

view TimeFigures(effect: Effect) {
  Effect { from, to, before, after, .. } = effect
  times = [before.giver, after.giver, before.receiver, after.receiver].map(it => walk.timing(it))
  hours = max(4, times.map(it => it.total().ceil_div(60)).max() else 0)

  <div class="pair">
    if from is some(giver) {
      <TimeFigure number={2} round={giver} before={times[0]} after={times[1]} hours={hours}/>
    }
    <TimeFigure
      number={if from is none { 2 } else { 3 }}
      round={to}
      before={times[2]}
      after={times[3]}
      hours={hours}
    />
  </div>
}
