// What every screen that plays a cellar has: the board, its keys and controls, and the count.
import icons { Icon }
import widgets/shortcuts
import ../rules/advice { Advice }
import ../shell { Heading, Shell }
import ./board { Board }
import ./commands { Request, all_keys }
import ./docket { Docket }
import ./pad { Pad }
import ./session { session }
import ./status { Status }

// `targets` go beside the count of moves, `more_tools` are the second row of buttons,
// `edit_a_copy` is that button if there is one, and `result` shows after a win.
pub view Bench(
  game: session,
  place: Str,
  name: Str,
  tip: Str,
  advice: Advice? = none,
  is_thinking: Bool = false,
  on.hint,
  targets: view(),
  more_tools: view(),
  edit_a_copy: view(),
  result: view(),
  children: view(),
) {
  var listener = shortcuts.Listener()

  fn obey(request: Request) {
    match request {
      :move(direction) => game.move(direction)
      :undo => game.take_back()
      :redo => game.redo()
      :restart => game.restart()
      :hint => on.hint()
    }
  }

  <Shell
    name={name}
    on.keydown={if @listener.press(event, all_keys) is some(request) { obey(request) }}
  >
    <main class="bench">
      <Heading above={place} name={name}/>
      <div class="scene">
        <Board game={game} advice={advice}/>
        <Status game={game} advice={advice} is_thinking={is_thinking} tip={tip}/>
        if game.is_solved { result() }
      </div>
      <aside class="sidebar">
        <Docket attempt={game.attempt}>targets()</Docket>
        <div class="tools move-tools">
          <button disabled={not game.can_undo} on.click={game.take_back()}>
            <Icon name={icons.undo_2}/>"Undo"
          </button>
          <button disabled={not game.can_redo} on.click={game.redo()}>
            <Icon name={icons.redo_2}/>"Redo"
          </button>
          <button disabled={game.attempt.moves.is_empty()} on.click={game.restart()}>
            <Icon name={icons.rotate_ccw}/>"Restart"
          </button>
        </div>
        <div class="tools more-tools">more_tools()</div>
        <Pad on.move={game.move(value)}/>
        edit_a_copy()
      </aside>
    </main>
    children()
  </Shell>
}
