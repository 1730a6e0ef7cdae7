// A round at a glance: its carrier, its time against the target, and how full its frame is.
import time { Date }
import ../../share/frame
import ../../share/walk { target_minutes }
import ../../src/rounds { RoundPlan }
import ./words

// It links to the round on `day`, or else today.
pub view RoundCard(plan: RoundPlan, day: Date? = none) {
  round = plan.round
  minutes = walk.timing(plan.walk).total()
  capacity = frame.capacity(plan.shelves)
  link: Href = if day is some(chosen) {
    "/rounds/{round.name}?day={chosen}"
  } else {
    "/rounds/{round.name}"
  }

  <article class="panel stack round-card round-{round.number}">
    <header>
      <h3><a href={link}>"{round.title()} · {round.district}"</a></h3>
      <span class="muted">{plan.carrier?.name else "No carrier"}</span>
    </header>
    <dl>
      <div>
        <dt class="eyebrow">"Walking time"</dt>
        <dd><b>{words.duration(minutes)}</b></dd>
        <dd class.over={minutes > target_minutes}>{words.against_target(minutes)}</dd>
      </div>
      <div>
        <dt class="eyebrow">"Frame"</dt>
        <dd><b>"{plan.walk.size} of {capacity} slots"</b></dd>
        <dd>"{capacity - plan.walk.size} spare"</dd>
      </div>
    </dl>
    if plan.is_mine {
      <a class="button primary screen-only" href="/rounds/{round.name}/hand-over">
        "Hand over a stretch"
      </a>
    }
  </article>
}
