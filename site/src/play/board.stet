// The cellar as the player sees it, which takes taps and swipes.
import ../picture/blocks { Landing }
import ../picture/footsteps { Footsteps }
import ../picture/geometry { square_at }
import ../picture/scene { Scene, Stage }
import ../rules/advice { Advice }
import ../rules/grid { Direction }
import ./narration { narrate }
import ./session { session }

// A pointer that moves fewer pixels than this has tapped.
const shortest_swipe = 24.0

fn swipe_direction(across: F64, down: F64) -> Direction? {
  if max(across.abs(), down.abs()) < shortest_swipe { return none }
  if across.abs() > down.abs() {
    return if across > 0.0 { :right } else { :left }
  }

  if down > 0.0 { :down } else { :up }
}

pub view Board(game: session, advice: Advice?) {
  live room = game.attempt.cellar.room
  var press: PointerEvent? = none

  fn release(event: PointerEvent) {
    if @press?.id != event.id { return }
    start = @press.take() else return
    if swipe_direction(event.x - start.x, event.y - start.y) is some(direction) {
      game.move(direction)
    } else {
      game.walk_to(square_at(start.x / start.width, start.y / start.height, @room))
    }
  }

  <Stage
    room={@room}
    id="board"
    role="img"
    aria-label={narrate(game.attempt.cellar)}
    style.touch-action="none"
    style.cursor="pointer"
    on.pointerdown={if event.button == 0 { @press = event }}
    // With this, a swipe that ends outside the picture is still heard.
    on.pointermove={}
    on.pointerup={release(event)}
    on.pointercancel={@press = none}
  >
    <Scene cellar={game.attempt.cellar} facing={game.facing}>
      if advice is some(:go(steps)) {
        <Footsteps start={game.attempt.cellar.porter} steps={steps}/>
      }
    </Scene>
    if not game.is_solved {
      for block in game.attempt.forecast() key "{block.at.x} {block.at.y} {block.size}" {
        is_taken = game.attempt.cellar.block_at(block.at) is not none

        // A block that's under a shelf has the only size on its square.
        <Landing
          block={block}
          is_tucked={is_taken}
          shows_size={not (is_taken and @room.tile(block.at) == :shelf)}
        />
      }
    }
  </Stage>
}
