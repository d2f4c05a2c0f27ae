// The drawing of a hint: a dotted way from the porter, with an arrow where it ends in a push.
import ../rules/grid { Direction, Square }
import ./geometry { placement, square_size }

table degrees(direction: Direction) -> Int {
  :right => 0
  :down  => 90
  :left  => 180
  :up    => 270
}

fn squares_along(steps: [Direction], start: Square) -> List<Square> {
  var squares: List<Square> = [start]
  for i, direction in steps { squares.push(squares[i].next(direction)) }
  squares
}

pub view Footsteps(start: Square, steps: [Direction]) {
  push = steps.last() else return
  walked = squares_along(steps[..steps.size - 1], start)

  <polyline
    points={walked.map(square => "{square.x * square_size},{square.y * square_size}").join(" ")}
    fill="none"
    stroke="#b9f5a0"
    stroke-width="9"
    stroke-linecap="round"
    stroke-dasharray="0 20"
  />
  <g class="nudge" transform={placement(walked[steps.size - 1])}>
    <path
      transform="rotate({degrees(push)})"
      d="M40-18l26 18l-26 18l6-18z"
      fill="#b9f5a0"
      stroke="#1d4416"
      stroke-width="3"
    />
  </g>
}
