// The shelves that have been fitted to a frame or taken off it, and the sorting lead's buttons.
import locale
import widgets/dialog
import ../../share/frame { shelf_name, slots_per_shelf }
import ../../share/round { Round }
import ../../src/rounds { RoundPlan }

pub view ShelvesPanel(plan: RoundPlan) {
  <section class="panel stack shelves">
    <h2>"Shelves"</h2>
    <p>"The frame has {plan.shelves} shelves, and can have {frame.most_shelves} at most."</p>
    if not plan.shelf_history.is_empty() {
      <ul class="list">
        for i, line in plan.shelf_history key i {
          done = if line.is_removal { "taken off" } else { "fitted" }
          <li>
            <div>
              <p><b>{line.name}</b>" recorded that shelf {shelf_name(line.shelf)} was {done}."</p>
              <small>{locale.date_time(line.at)}</small>
            </div>
          </li>
        }
      </ul>
    }
    if plan.next_shelf is some(next) {
      <button class="screen-only" on.click={await record(plan.round, next)}>
        "Record shelf {shelf_name(next)}…"
      </button>
    }
    if plan.bottom_shelf is some(bottom) {
      if bottom.obstacle is some(reason) {
        <p class="muted screen-only obstacle">{reason}</p>
      } else {
        <button class="screen-only" on.click={await take_off(plan.round, bottom.shelf)}>
          "Take off shelf {shelf_name(bottom.shelf)}…"
        </button>
      }
    }
  </section>
}

// This sends the shelf that it asked about, even if another is next by the time that she answers.
fn record(round: Round, shelf: Int) {
  if await dialog.confirm(
    "Has shelf {shelf_name(shelf)} been fitted to {round.title()}'s frame?",
    detail: "It adds {slots_per_shelf} empty slots at the bottom.",
    accept: "Record shelf {shelf_name(shelf)}",
  ) {
    await Server.rounds.record_shelf(round, shelf)
  }
}

// Likewise, this sends its own shelf, and not whichever is at the bottom by then.
fn take_off(round: Round, shelf: Int) {
  if await dialog.confirm(
    "Has shelf {shelf_name(shelf)} been taken off {round.title()}'s frame?",
    detail: "The frame has {slots_per_shelf} fewer slots from today. No label moves.",
    accept: "Take off shelf {shelf_name(shelf)}",
    is_destructive: true,
  ) {
    await Server.rounds.take_off_shelf(round, shelf)
  }
}
