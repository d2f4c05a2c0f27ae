// The picture of a plan, in which each square is a button.
import ../picture/blocks { Cube }
import ../picture/geometry { placement }
import ../picture/porter { Porter }
import ../picture/puddles { Puddles }
import ../picture/scene { Bays, Shelves, Stage }
import ../rules/grid { Square }
import ../rules/plan { Plan }
import ./brushes { name_of }

pub view Sketch(plan: Plan, on.choose: Square) {
  live room = plan.room()

  <Stage room={@room} id="board" role="group" aria-label="Your cellar">
    <Puddles water={plan.water()}/>
    <Bays room={@room}/>
    for block in plan.blocks() key placement(block.at) {
      <g class="block" transform={placement(block.at)}><Cube size={block.size}/></g>
    }
    <Shelves room={@room} blocks={[]}/>
    if plan.squares_marked(:porter) is [square] { <Porter at={square} facing={:down}/> }
    for square in @room.squares() key placement(square) {
      <rect
        x="-48"
        y="-48"
        width="96"
        height="96"
        rx="8"
        transform={placement(square)}
        role="button"
        tabindex="0"
        aria-label="Column {square.x + 1}, row {square.y + 1}: {name_of(plan.mark(square))}"
        on.click={on.choose(square)}
        on.keydown.enter={on.choose(square)}
        on.keydown.space.prevent={on.choose(square)}
      />
    }
  </Stage>
}
