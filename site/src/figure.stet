// The parts of a numbered figure, as a workshop manual draws one.

pub data Point { x: F64, y: F64 }

pub fn point(x: Int, y: Int) -> Point { Point { x: F64(x), y: F64(y) } }

pub fn Point.moved(self, right: F64, down: F64) -> Point { Point { x: @x + right, y: @y + down } }

// Gives a polyline's `points`.
pub fn polyline(points: [Point]) -> Text {
  points.map(it => "{it.x.to_fixed(1)},{it.y.to_fixed(1)}").join(" ")
}

// `legend` explains the drawing's callouts, in the order of their numbers.
pub view Figure(number: Int, caption: Str, legend: [Text] = [], children: view()) {
  <figure id="figure-{number}">
    children()
    <figcaption>
      <p><b>"Fig. {number}"</b>" {caption}"</p>
      if not legend.is_empty() {
        <ol class="legend">
          for i, line in legend key i { <li>{line}</li> }
        </ol>
      }
    </figcaption>
  </figure>
}

// The leader runs from a dot on the part to the balloon, which is at its last point.
pub view Callout(number: Int, leader: [Point]) {
  (part, balloon) = (leader.first() else return, leader.last() else return)

  <g class="callout">
    <polyline points={polyline(leader)}/>
    <circle class="dot" cx={part.x} cy={part.y} r="2.6"/>
    <circle cx={balloon.x} cy={balloon.y} r="12"/>
    <text x={balloon.x} y={balloon.y + 5.0}>"{number}"</text>
  </g>
}
