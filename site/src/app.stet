import ./picture/scene { Scene, Stage }
import ./picture/scenery { Paints }
import ./rules/campaign { levels }

view Layout(children: view()) {
  <Paints/>
  children()
}

view Page(cellar: Int = 1) at "/" in Layout {
  if levels.get(cellar - 1)?.puzzle() is some(puzzle) {
    <Stage room={puzzle.start.room} id="board" role="img" aria-label="The cellar">
      <Scene cellar={puzzle.start}/>
    </Stage>
  }
}
