// The choice of what to paint.
import ../rules/plan { Mark }
import ../rules/room { max_layers }

const fittings: List<Mark> = [:wall, :stone, :shelf, :spill, :porter]

pub fn name_of(mark: Mark) -> Text {
  match mark {
    :wall => "Wall"
    :stone => "Stone"
    :spill => "Spill"
    :shelf => "Shelf"
    :porter => "Porter"
    :block(size) => "Ice {size}"
    :bay(size) => "Bay {size}"
  }
}

pub view Brushes(edit chosen: Mark) {
  <div class="brushes">
    for i, mark in fittings key i {
      <Brush mark={mark} face={name_of(mark)} chosen={edit @chosen}/>
    }
  </div>
  <div class="brushes ice">
    <h2>"Ice"</h2>
    for size in 1..=max_layers {
      <Brush mark={:block(size)} face="{size}" chosen={edit @chosen}/>
    }
  </div>

  // No block can arrive without losing a layer, so the largest bay is a size smaller.
  <div class="brushes bays">
    <h2>"Bays"</h2>
    for size in 1..max_layers {
      <Brush mark={:bay(size)} face="{size}" chosen={edit @chosen}/>
    }
  </div>
}

view Brush(mark: Mark, face: Str, edit chosen: Mark) {
  <button aria-label={name_of(mark)} aria-pressed={@chosen == mark} on.click={@chosen = mark}>
    {face}
  </button>
}
