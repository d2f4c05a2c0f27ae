// The drawings of water.
import ../rules/grid { Square }
import ../rules/water { Water }
import ./geometry { placement, variety }

// Each puddle shrinks as it dries, and is joined to its neighbors so that a trail reads as one.
pub view Puddles(water: Water, splashed_from: Square? = none) {
  <g class="water">
    for (square, moves_left) in water.puddles() key "{square.x} {square.y}" {
      <Splash square={square} distance={splashed_from?.distance_to(square) else 0}>
        if water.is_wet(square.next(:right)) { <path d="M21-27q29 12 58 0v54q-29-12-58 0z"/> }
        if water.is_wet(square.next(:down)) { <path d="M-27 21q12 29 0 58h54q-12-29 0-58z"/> }
        <Puddle
          fullness={F64(moves_left) / F64(water.drying_time)}
          quarter_turns={variety(square, 4)}
        />
      </Splash>
    }
  </g>
}

// Farther squares get wet later, so that the water follows the block and doesn't run ahead of it.
view Splash(square: Square, distance: Int, children: view()) {
  var delay = 55ms * distance

  <g class="splash" transform={placement(square)} style.animation-delay="{@delay.ms()}ms">
    children()
  </g>
}

view Puddle(fullness: F64, quarter_turns: Int) {
  <path
    class="puddle"
    style.transform="rotate({quarter_turns * 90}deg) scale({0.66 + 0.38 * fullness})"
    d="M-43-8q-4-32 24-32q14 2 24-2q34-4 36 24q-1 12 2 22q2 34-26 36q-12-2-24 2q-34 2-34-26q2-12-2-24z"
  />
  <path class="ripple" d="M-18-7q6-10 18-11M-6 16q8 2 14-3"/>
}

pub view Countdowns(water: Water) {
  for (square, moves_left) in water.puddles() key "{square.x} {square.y}" {
    <g class="countdown" class.last={moves_left == 1} transform={placement(square)}>
      <circle cx="33" cy="33" r="14"/>
      <text x="33" y="40">{moves_left}</text>
    </g>
  }
}
