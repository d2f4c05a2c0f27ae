// The whole picture of a cellar.
import ../rules/cellar { Cellar }
import ../rules/grid { Direction }
import ../rules/ice { Block, is_occupied }
import ../rules/room { Room }
import ./blocks { IceBlock }
import ./geometry { frame_of, placement }
import ./porter { Porter }
import ./puddles { Countdowns, Puddles }
import ./scenery { Bay, Ground, Lanterns, Shelf }

// A lit, empty room, with whatever is to be drawn in it.
pub view Stage(room: Room, children: view(), ...svg) {
  live frame = frame_of(room)

  <div class="stage">
    <svg
      viewBox="{@frame.left} {@frame.top} {@frame.width} {@frame.height}"
      style.--shape={F64(@frame.width) / F64(@frame.height)}
      ...
    >
      <Ground room={room}/>
      <Lanterns room={room}/>
      children()
    </svg>
  </div>
}

// A lesson in the help may have no bay. That counts as solved from the start, but it's no win.
fn is_won(cellar: Cellar) -> Bool {
  cellar.is_solved() and cellar.blocks.any(block => block.is_delivered(cellar.room))
}

// Its children are drawn over the ice, and under the porter.
pub view Scene(cellar: Cellar, facing: Direction, children: view()) {
  <Puddles water={cellar.water} splashed_from={cellar.porter}/>
  <Bays room={cellar.room}/>

  // A shelf goes behind the block that it covers, and in front of any that skates through.
  <Shelves room={cellar.room} blocks={cellar.blocks} are_covering={true}/>
  for i, block in cellar.blocks key i {
    // The porter stands where a pushed block began, so this is how far it has come.
    distance = block.at.distance_to(cellar.porter)
    <IceBlock
      block={block}
      is_delivered={block.is_delivered(cellar.room)}
      slide_time={70ms + 75ms * distance}
    />
  }
  <Shelves room={cellar.room} blocks={cellar.blocks}/>
  children()
  <Porter at={cellar.porter} facing={facing} is_cheering={is_won(cellar)}/>
  <Countdowns water={cellar.water}/>
}

pub view Bays(room: Room) {
  for i, square in room.squares() key i {
    if room.tile(square) is :bay(size) { <Bay size={size} transform={placement(square)}/> }
  }
}

pub view Shelves(room: Room, blocks: [Block], are_covering: Bool = false) {
  for i, square in room.squares() key i {
    if room.tile(square) == :shelf and is_occupied(blocks, square) == are_covering {
      <Shelf is_covering={are_covering} transform={placement(square)}/>
    }
  }
}
