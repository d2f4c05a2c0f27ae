// The screen on which any cellar is played.
import icons { Icon }
import widgets/shortcuts
import ../progress
import ../rules/puzzle { Puzzle }
import ../shell { Heading, Shell }
import ./board { Board }
import ./commands { Order, all_keys }
import ./docket { Docket }
import ./hints { hints }
import ./pad { Pad }
import ./replay { Replay }
import ./session { session }
import ./status { Status }
import ./victory { Victory }

// The best result and any unfinished attempt are kept under `saved_as`. The children are the ways
// to go on after a win.
pub view Play(puzzle: Puzzle, place: Str, name: Str, tip: Str, saved_as: Str, children: view()) {
  var saved_moves = progress.unfinished(saved_as)
  live game = session(puzzle, @saved_moves, on.solve: progress.record(saved_as, value))
  live best = progress.best(saved_as)
  live foreman = hints(puzzle, @game.attempt.moves)
  var is_watching = false
  var listener = shortcuts.Listener()

  task save_moves {
    restart on @game.attempt.moves

    progress.set_unfinished(saved_as, if @game.is_solved { [] } else { @game.attempt.moves })
  }

  fn obey(order: Order) {
    match order {
      :move(direction) => @game.move(direction)
      :undo => @game.take_back()
      :redo => @game.redo()
      :restart => @game.restart()
      :hint => {
        @game.interrupt()
        if not @game.is_solved { @foreman.ask() }
      }
      :watch => @is_watching = true
    }
  }

  <Shell
    name={name}
    on.keydown={if @listener.press(event, all_keys) is some(order) { obey(order) }}
  >
    <main class="bench">
      <Heading above={place} name={name}/>
      <div class="scene">
        <Board game={@game} advice={@foreman.advice}/>
        <Status game={@game} foreman={@foreman} tip={tip}/>
        if @game.is_solved {
          <Victory moves={@game.attempt.moves.size} par={puzzle.par()}>children()</Victory>
        }
      </div>
      <aside>
        <Docket attempt={@game.attempt} par={puzzle.par()} best={@best}/>
        <Tools game={@game} on.order={obey(value)}/>
        <Pad on.move={@game.move(value)}/>
      </aside>
    </main>
    if @is_watching {
      <Replay puzzle={puzzle} on.close={@is_watching = false}/>
    }
  </Shell>
}

view Tools(game: session, on.order: Order) {
  <div class="tools">
    <button disabled={not game.can_undo} on.click={on.order(:undo)}>
      <Icon name={icons.undo_2}/>"Undo"
    </button>
    <button disabled={not game.can_redo} on.click={on.order(:redo)}>
      <Icon name={icons.redo_2}/>"Redo"
    </button>
    <button disabled={game.attempt.moves.is_empty()} on.click={on.order(:restart)}>
      <Icon name={icons.rotate_ccw}/>"Restart"
    </button>
  </div>
  <div class="tools">
    <button disabled={game.is_solved} on.click={on.order(:hint)}>
      <Icon name={icons.lightbulb}/>"Hint"
    </button>
    <button on.click={on.order(:watch)}><Icon name={icons.play}/>"Solution"</button>
  </div>
}
