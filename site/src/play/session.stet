// The state of a cellar that's being played.
import extra/undo
import ../rules/attempt { Attempt }
import ../rules/grid { Direction }
import ../rules/ice { Obstacle }
import ../rules/puzzle { Puzzle }

// `on.solve` is sent the number of moves that it took.
pub helper session(puzzle: Puzzle, on.solve: Int) {
  pub var attempt = Attempt(puzzle)
  var history = undo.History<Attempt>.new()

  // The last move, if it was refused.
  pub var refusal: (Direction, Obstacle)? = none

  pub live facing = @refusal?.0 else @attempt.moves.last() else Direction.down
  pub live is_solved = @attempt.cellar.is_solved()
  pub live can_undo = @history.can_undo()
  pub live can_redo = @history.can_redo()

  pub fn move(direction: Direction) {
    if @is_solved { return }
    var next = copy @attempt
    next.move(direction) catch obstacle {
      @refusal = (direction, obstacle)
      return
    }

    go_to(next)
    if @is_solved { on.solve(next.moves.size) }
  }

  // Starting over is a step like any other, so Undo takes it back.
  pub fn restart() { go_to(Attempt(puzzle)) }

  pub fn take_back() {
    @refusal = none
    @history.undo(edit @attempt)
  }

  pub fn redo() {
    @refusal = none
    @history.redo(edit @attempt)
  }

  fn go_to(next: Attempt) {
    @refusal = none
    if next.moves == @attempt.moves { return }
    @history.record(@attempt)
    @attempt = next
  }
}
