// What's shown once every bay is filled.
import ../rules/scores { stars_for }
import ../stars { Stars }

// Its children are the ways to go on.
pub view Victory(moves: Int, par: Int, children: view()) {
  <section class="victory" aria-label="Result">
    <div class="award"><Stars earned={stars_for(moves, par)}/></div>
    <div>
      <h2>"Signed for!"</h2>
      <p>
        if moves > par {
          "It can be done in {moves - par} fewer."
        } else if moves == par {
          "Right on par."
        } else {
          "You beat par by {par - moves}."
        }
      </p>
    </div>
    children()
  </section>
}
