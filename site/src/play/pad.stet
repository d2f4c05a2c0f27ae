// Arrow buttons, for those with no keyboard.
import icons { Icon }
import ../rules/grid { Direction }

table arrow(direction: Direction) -> icons.Drawing {
  :up    => icons.arrow_up
  :down  => icons.arrow_down
  :left  => icons.arrow_left
  :right => icons.arrow_right
}

pub view Pad(on.move: Direction) {
  <div class="pad">
    for direction in Direction.all {
      <button
        class="to-{direction.name}"
        aria-label="Move {direction.name}"
        on.click={on.move(direction)}
      >
        <Icon name={arrow(direction)}/>
      </button>
    }
  </div>
  <p class="pad-caption">"Use the arrow keys, swipe, or tap a square to walk there."</p>
}
