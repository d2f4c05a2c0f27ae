// The drawing of the porter.
import ../rules/grid { Direction, Square }
import ./geometry { square_size }

pub view Porter(at: Square, facing: Direction, is_cheering: Bool = false) {
  <g
    class="porter facing-{facing.name}"
    class.cheering={is_cheering}
    style.transform="translate({at.x * square_size}px, {at.y * square_size}px)"
  >
    <ellipse class="shadow" cy="38" rx="27" ry="8"/>
    <g class="figure">
      <path class="boots" d="M-9 26v9M9 26v9"/>
      <rect class="shirt" x="-22" y="-11" width="44" height="39" rx="15"/>
      if facing == :up {
        <path class="straps" d="M-12-8l22 26M12-8l-22 26M-21 18h42"/>
      } else {
        <path class="apron" d="M-9-4h18l6 18v15h-30v-15z"/>
      }
      <circle class="mitten first" r="8"/>
      <circle class="mitten second" r="8"/>
      <circle class="head" cy="-23" r="18"/>
      if facing != :up {
        <g class="face">
          <path class="eyes" d="M-7-24v2M7-24v2"/>
          <path class="mustache" d="M0-17q-9-3-13 6q9 2 13-2q4 4 13 2q-4-9-13-6z"/>
        </g>
      }
      <path class="cap" d="M-20-29q-1-19 20-19t20 19z"/>
      <rect class="brim" x="-19" y="-33" width="38" height="6" rx="3"/>
    </g>
  </g>
}
