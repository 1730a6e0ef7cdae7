// A round's walking time before and after a move, measured against a rule.
import ../../share/round { Round }
import ../../share/walk { Timing, target_minutes }
import ./figure { Callout, Figure, Point }
import ./words

const left = 62.0
const width = 425.0

// The rule is `hours` long, so that two figures can share a scale.
pub view TimeFigure(number: Int, round: Round, before: Timing, after: Timing, hours: Int) {
  scale = width / F64(hours * 60)
  change = words.change(after.total() - before.total())
  legend = [
    "On foot, {before.on_foot} → {after.on_foot} min",
    "At the doors, {before.at_doors} → {after.at_doors} min",
  ]

  <Figure
    number={number}
    caption="{round.title()}'s walking time: {change}, ending {words.against_target(after.total())}"
    legend={legend}
  >
    <svg
      class="round-{round.number}"
      viewBox="0 0 504 188"
      role="img"
      aria-label="{words.duration(before.total())} before, and {words.duration(after.total())} after"
    >
      <Rule hours={hours} scale={scale}/>
      <Bar name="Before" top={26.0} timing={before} scale={scale}/>
      <Bar name="After" top={80.0} timing={after} scale={scale}/>
      for i, minute in [after.on_foot / 2, after.on_foot + after.at_doors / 2] key i {
        part = Point { x: left + F64(minute) * scale, y: 92.0 }
        <Callout number={i + 1} leader={[part, part.moved(F64(i * 28 - 14), 31.0)]}/>
      }
    </svg>
  </Figure>
}

// A dimension line over the bar gives its total.
view Bar(name: Str, top: F64, timing: Timing, scale: F64) {
  (on_foot, total) = (F64(timing.on_foot) * scale, F64(timing.total()) * scale)

  <g class="bar" class.over={timing.total() > target_minutes} transform="translate({left} {top})">
    <text class="name" x="-8" y="17">{name}</text>
    <rect class="at-doors" width={total} height="24"/>
    <rect class="on-foot" width={on_foot} height="24"/>
    <path class="dimension" d="M0 -2v-14m0 7H{total}m0 -7v14"/>
    <text class="total" x={max(total / 2.0, 30.0)} y="-4">{words.duration(timing.total())}</text>
  </g>
}

// It's low enough for the word TARGET to be under the callouts, however far along those are.
view Rule(hours: Int, scale: F64) {
  target = F64(target_minutes) * scale

  <g class="rule" transform="translate({left} 160)">
    <path d="M0 0H{width}"/>
    for quarter in 0..=hours * 4 {
      x = F64(quarter * 15) * scale
      <path d="M{x} 0v{if quarter % 4 == 0 { 10 } else { 5 }}"/>
      if quarter % 4 == 0 { <text x={x} y="25">"{quarter / 4} h"</text> }
    }
    <path class="target" d="M{target} 0V-156"/>
    <text class="target-name" x={target + 6.0} y="-8">"TARGET"</text>
  </g>
}
