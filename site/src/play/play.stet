// The screen on which any issued cellar is played.
import icons { Icon }
import router
import ../progress
import ../rules/puzzle { Puzzle }
import ../workshop/changes
import ./bench { Bench }
import ./docket { Targets }
import ./hints { hints }
import ./replay { Replay }
import ./session { session }
import ./victory { Victory }

// The best result and any unfinished attempt are kept under `saved_as`. Only a linked cellar may
// have no name. `solved_by` is who the replay's heading names. The children are the ways to go on
// after a win.
pub view Play(
  puzzle: Puzzle,
  place: Str,
  name: Str,
  tip: Str,
  saved_as: Str,
  solved_by: Str = "foreman",
  children: view(),
) {
  var saved_moves = progress.unfinished(saved_as)
  live game = session(puzzle.start, @saved_moves, on.solve: progress.record(saved_as, value.size))
  live best = progress.best(saved_as)
  live foreman = hints(puzzle, @game.attempt.moves)
  var is_watching = false

  task save_moves {
    restart on @game.attempt.moves

    progress.set_unfinished(saved_as, if @game.is_solved { [] } else { @game.attempt.moves })
  }

  fn ask_for_hint() {
    @game.interrupt()
    if not @game.is_solved { @foreman.ask() }
  }

  fn copy_to_workshop() {
    changes.start_copy(puzzle, name)
    router.push("/workshop")
  }

  <Bench
    game={@game}
    place={place}
    name={if name.is_empty() { "A handmade cellar" } else { name }}
    tip={tip}
    advice={@foreman.advice}
    is_thinking={@foreman.is_thinking}
    on.hint={ask_for_hint()}
  >
    view targets() { <Targets par={puzzle.par()} best={@best}/> }
    view more_tools() {
      <button disabled={@game.is_solved} on.click={ask_for_hint()}>
        <Icon name={icons.lightbulb}/>"Hint"
      </button>
      <button on.click={@is_watching = true}><Icon name={icons.play}/>"Solution"</button>
    }
    view edit_a_copy() {
      <button class="edit-a-copy" on.click={copy_to_workshop()}>
        <Icon name={icons.pencil}/>"Edit a copy"
      </button>
    }
    view result() {
      <Victory moves={@game.attempt.moves.size} par={puzzle.par()}>children()</Victory>
    }
    if @is_watching {
      <Replay puzzle={puzzle} solved_by={solved_by} on.close={@is_watching = false}/>
    }
  </Bench>
}
