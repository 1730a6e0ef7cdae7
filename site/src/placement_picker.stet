// The receiving carrier's walking order, with a place to choose between each of its parts. A part
// is cut in two if the quickest place is inside it.
import ../../share/handover { Placement }
import ../../share/town { Address }
import ../../share/walk
import ./effect { Effect, added_minutes }
import ./words

pub view PlacementPicker(effect: Effect, on.choose: Placement) {
  live quickest = handover.quickest_placement(effect.receiver.before, effect.doors)
  live least = handover.meters_with(effect.receiver.before, effect.doors, @quickest)
  own = effect.receiver.before
  cut = @quickest.position_in(own) else never

  <fieldset class="order">
    <legend class="sr-only">"Where it fits"</legend>
    <p class="stop">"Leave the office"</p>
    <Gap effect={effect} after={none} least={@least} on.choose={on.choose(value)}/>
    for leg in walk.legs(own[..cut]) + walk.legs(own[cut..]) key leg.first.title() {
      <p class="stop">{leg.title()}</p>
      <Gap effect={effect} after={leg.last} least={@least} on.choose={on.choose(value)}/>
    }
    <p class="stop">"Back to the office"</p>
  </fieldset>
  <DoorChoice effect={effect} on.choose={on.choose(value)}/>
  if effect.is_place_chosen and effect.stretch.size() > 1 {
    <label>
      <input
        type="checkbox"
        checked={effect.placement.is_reversed}
        on.change={on.choose(Placement { ..effect.placement, is_reversed: checked })}
      />
      "Walk it from {effect.stretch.last} down to {effect.stretch.first}"
    </label>
  }
}

fn minutes_for(effect: Effect, placement: Placement) -> Int {
  own = effect.receiver.before
  added_minutes(own, handover.with_doors(own, effect.doors, placement))
}

// `least` is the quickest walk in meters, since a longer one can round to the same minutes.
view Gap(effect: Effect, after: Address?, least: Int, on.choose: Placement) {
  live is_ticked = effect.is_place_chosen and effect.placement.after == after
  live placement = if @is_ticked {
    effect.placement
  } else {
    handover.quickest_after(effect.receiver.before, effect.doors, after)
  }

  live minutes = minutes_for(effect, @placement)
  live is_quickest = handover.meters_with(effect.receiver.before, effect.doors, @placement) == least

  <label class="gap">
    <input
      type="radio"
      name="place"
      aria-label="After {after?.title() else "leaving the office"}, {words.change(@minutes)}"
      checked={@is_ticked}
      on.change={on.choose(@placement)}
    />
    <span>
      if @is_ticked { {effect.stretch.title()} } else { "Here" }
    </span>
    if @is_quickest and not @is_ticked { <span class="badge success">"Quickest"</span> }
    <b>{words.change(@minutes)}</b>
  </label>
}

// For a place that's partway along a street.
view DoorChoice(effect: Effect, on.choose: Placement) {
  fn choose(title: Str) {
    door = effect.receiver.before.first_where(address => address.title() == title) else return
    on.choose(handover.quickest_after(effect.receiver.before, effect.doors, door))
  }

  chosen = if effect.is_place_chosen { effect.placement.after?.title() else "" } else { "" }

  <label>
    "Or after any door"
    <select value={chosen} on.change={choose(value)}>
      <option value="" disabled>"Choose a door"</option>
      for address in effect.receiver.before key address.title() {
        <option value={address.title()}>{address.title()}</option>
      }
    </select>
  </label>
}
