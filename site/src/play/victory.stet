// What's shown once every bay is filled.
import ../rules/scores { stars_for }
import ../stars { Stars }

// Its children are the ways to go on.
pub view Victory(moves: Int, par: Int, children: view()) {
  <Receipt remark={against_par(moves, par)} stars={stars_for(moves, par)}>children()</Receipt>
}

fn against_par(moves: Int, par: Int) -> Text {
  if moves > par { return "It can be done in {moves - par} fewer." }
  if moves == par { "Right on par." } else { "You beat par by {par - moves}." }
}

pub view Receipt(remark: Str, stars: Int? = none, children: view()) {
  <section class="victory" aria-label="Result">
    if stars is some(earned) { <div class="award"><Stars earned={earned}/></div> }
    <div>
      <h2>"Signed for!"</h2>
      <p>{remark}</p>
    </div>
    children()
  </section>
}
