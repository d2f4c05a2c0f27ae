// Plays the solution that a cellar was issued with, apart from the player's own attempt.
import icons { Icon }
import ../panel { Panel }
import ../picture/scene { Scene, Stage }
import ../rules/puzzle { Puzzle }

const pace = 600ms

pub view Replay(puzzle: Puzzle, solved_by: Str, on.close) {
  var shown = 0
  var is_playing = true
  live moves = puzzle.solution[..@shown]

  task advance {
    run while @is_playing

    while @shown < puzzle.par() {
      await sleep(pace)
      @shown += 1
    }

    @is_playing = false
  }

  fn pause_at(move: Int) {
    @is_playing = false
    @shown = move.clamp(0, puzzle.par())
  }

  fn toggle() {
    if @shown == puzzle.par() { @shown = 0 }
    @is_playing = not @is_playing
  }

  <Panel title="The {solved_by}'s solution" on.close={on.close()}>
    <div class="screen">
      <Stage room={puzzle.start.room} id="replay" role="img" aria-label="The solution">
        <Scene cellar={puzzle.after(@moves)} facing={@moves.last() else :down}/>
      </Stage>
    </div>
    <div class="controls">
      <button class="primary" autofocus on.click={toggle()}>
        if @is_playing { "Pause" } else { "Play" }
      </button>
      <button class="icon" aria-label="Previous move" on.click={pause_at(@shown - 1)}>
        <Icon name={icons.chevron_left}/>
      </button>
      <button class="icon" aria-label="Next move" on.click={pause_at(@shown + 1)}>
        <Icon name={icons.chevron_right}/>
      </button>
      <input
        type="range"
        aria-label="Move"
        min="0"
        max={puzzle.par()}
        value={@shown}
        on.input={pause_at(value)}
      />
      <span class="position">"{@shown} of {puzzle.par()}"</span>
    </div>
  </Panel>
}
