// The state of a cellar that's being played.
import extra/undo
import ../rules/attempt { Attempt }
import ../rules/cellar { Cellar }
import ../rules/grid { Direction, Square }
import ../rules/ice { Obstacle }
import ../rules/noise { noise_between }
import ../rules/puzzle { replay }
import ../rules/route { route_to }
import ../sounds

const walking_pace = 120ms

pub type Refusal = blocked(Direction, Obstacle) | distant_block | no_route

// A history in which each of the moves can be undone.
fn history_of(moves: [Direction], start: Cellar) -> undo.History<Attempt> {
  var history = undo.History<Attempt>.new(), attempt = Attempt(start)
  for direction in moves {
    history.record(attempt)
    attempt.must_move(direction)
  }

  history
}

// It carries on from `saved_moves`. `on.solve` is sent the moves that won.
pub helper session(start: Cellar, saved_moves: List<Direction>, on.solve: List<Direction>) {
  pub var attempt = Attempt.resumed(start, saved_moves)
  var history = history_of(@attempt.moves, start)

  // Undo, redo and restart all keep to this cellar.
  tested claim replay(start, @attempt.moves) == @attempt.cellar

  // Why the player's last request did nothing.
  pub var refusal: Refusal? = none

  pub live facing = if @refusal is some(:blocked(direction, _)) {
    direction
  } else {
    @attempt.moves.last() else Direction.down
  }

  pub live is_solved = @attempt.cellar.is_solved()
  pub live can_undo = @history.can_undo()
  pub live can_redo = @history.can_redo()

  pub fn move(direction: Direction) {
    interrupt()
    step(direction)
  }

  pub fn walk_to(square: Square) {
    interrupt()
    cellar = @attempt.cellar
    if Direction.all.first_where(it => cellar.porter.next(it) == square) is some(direction) {
      step(direction)
    } else if route_to(square, cellar) is some(route) {
      walk(route)
    } else {
      @refusal = if cellar.block_at(square) is none { :no_route } else { :distant_block }
    }
  }

  action walk(route: List<Direction>) {
    restart if running

    for direction in route {
      step(direction)
      await sleep(walking_pace)
    }
  }

  fn step(direction: Direction) {
    if @is_solved { return }
    var next = copy @attempt
    next.move(direction) catch obstacle {
      @refusal = :blocked(direction, obstacle)
      sounds.play(:bump)
      return
    }

    sounds.play(noise_between(@attempt.cellar, next.cellar))
    go_to(next)
    if @is_solved { on.solve(next.moves) }
  }

  // Starting over is a step like any other, so Undo takes it back.
  pub fn restart() {
    interrupt()
    go_to(Attempt(start))
  }

  pub fn take_back() {
    interrupt()
    @history.undo(edit @attempt)
  }

  // If the history doesn't reach back that far, the moves that are kept are played again.
  pub fn go_back(moves: Int) {
    interrupt()
    kept = copy @attempt.moves[..@attempt.moves.size - moves]
    for _ in 0..moves { _ = @history.undo(edit @attempt) }
    if @attempt.moves == kept { return }
    @attempt = Attempt.resumed(start, kept)
    @history = history_of(kept, start)
  }

  pub fn redo() {
    interrupt()
    @history.redo(edit @attempt)
  }

  pub fn interrupt() {
    walk.stop()
    @refusal = none
  }

  fn go_to(next: Attempt) {
    if next.moves == @attempt.moves { return }
    @history.record(@attempt)
    @attempt = next
  }
}
