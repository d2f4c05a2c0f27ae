// The cellar as the player sees it.
import ../picture/blocks { Landing }
import ../picture/scene { Scene, Stage }
import ./session { session }

pub view Board(game: session) {
  <Stage room={game.attempt.cellar.room} id="board" role="img" aria-label="The cellar">
    <Scene cellar={game.attempt.cellar} facing={game.facing}/>
    if not game.is_solved {
      for block in game.attempt.forecast() key "{block.at.x} {block.at.y} {block.size}" {
        <Landing block={block}/>
      }
    }
  </Stage>
}
