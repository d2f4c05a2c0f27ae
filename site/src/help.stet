// The rules, each with a small cellar that acts it out.
import widgets/shortcuts
import ./panel { Panel }
import ./picture/scene { Scene, Stage }
import ./play/commands { tool_keys }
import ./rules/cellar { Cellar }
import ./rules/grid { Direction, parse_moves }
import ./rules/plan { Plan }
import ./rules/puzzle { replay }

pub view Help(on.close) {
  <Panel title="How to play" on.close={on.close()}>
    <p>"Fill every bay with a block of exactly its size. Any other block is yours to spend."</p>
    <div class="lessons">
      <Lesson plan="@4..a" moves="RRR" title="Each push melts a layer.">
        "On dry stone, a block goes one square. A dashed outline shows where it would stop, and the size that would be left there."
      </Lesson>
      <Lesson plan="@4~~." moves="R" title="Ice skates on water.">
        "It goes on to the first dry square, unless something's in the way."
      </Lesson>
      <Lesson plan="@1..." moves="RRRR" title="Trails dry.">
        "A puddle's number is the moves that it has left. Steps count, as well as pushes."
      </Lesson>
      <Lesson plan="@3~=." moves="R" title="Shelves are low.">
        "A block fits if the push leaves it at size 2 or less."
      </Lesson>
      <Lesson plan="@54.." moves="RR" title="Rows move together.">
        "Each block loses a layer, and only water from before the push is slick."
      </Lesson>
      <Lesson plan="@5~~b" moves="R" title="Bays are fussy.">
        "The wrong size is stopped at the edge. The right one stays for good."
      </Lesson>
    </div>
    <p class="hints">
      <strong>"Stuck? "</strong>
      "Hint shows the way to the next push, or takes you back to before the cellar was lost. "
      "It always knows the way from a position of the cellar's solution, however you got there. "
      "Anywhere else the foreman has to search, and he may give up."
    </p>
    <p class="making">
      <strong>"Make your own. "</strong>
      "Draw a draft in the Workshop, or press Edit a copy in any cellar. "
      "Try it plays your draft, with no par or hints, and your shortest win is kept as your solution. "
      "It's counted and sent without your wandering: the porter makes your pushes and takes a shortest walk to each, but still waits where a trail has to dry. "
      "You get a link to send once the foreman has reported, if he solved it or your solution works. "
      "Undo there takes back any change to any draft, even deleting it, whichever tab made it. "
      "The keys for Undo and Redo work there too, unless you're typing a name."
    </p>
    <shortcuts.Sheet class="keys" commands={tool_keys}/>
  </Panel>
}

fn acted_out(plan: Str, moves: [Direction]) -> Cellar? {
  replay(try Plan.parse(plan, 3)?.cellar(), moves)
}

view Lesson(plan: Str, moves: Str, title: Str, children: view()) {
  var beat = 0
  live script = parse_moves(moves) else panic("a lesson's moves can't be read")

  // There's one beat more than there are positions, so that it lingers on the last.
  live played = @script[..min(@beat % (@script.size + 2), @script.size)]

  task keep_time {
    loop {
      await sleep(1s)
      @beat += 1
    }
  }

  cellar = acted_out(plan, @played) else panic("a lesson breaks the rules")

  <figure>
    <Stage room={cellar.room} aria-hidden="true"><Scene cellar={cellar} facing={:right}/></Stage>
    <figcaption><strong>"{title} "</strong>children()</figcaption>
  </figure>
}
