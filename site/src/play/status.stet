// The line under the cellar, which says what's going on.
import ../rules/advice { Advice }
import ../rules/grid { Direction }
import ../rules/ice { Obstacle }
import ../rules/room { shelf_clearance }
import ../rules/supply { lacks_ice }
import ./session { Refusal, session }

fn explain(refusal: Refusal) -> Text {
  match refusal {
    :blocked(_, obstacle) => describe(obstacle)
    :distant_block => "Stand beside a block to push it."
    :no_route => "You can't walk there."
  }
}

fn describe(obstacle: Obstacle) -> Text {
  match obstacle {
    :stops_porter(:shelf) => "You don't fit under the shelf."
    :stops_porter(_) => "There's no way through there."
    :stops_block(:bay(marked), 0) => "That bay takes size {marked}, and this block would melt away."
    :stops_block(:bay(marked), size) =>
      "That bay takes size {marked}, and this block would arrive at size {size}."
    :stops_block(:shelf, size) =>
      "The shelf clears size {shelf_clearance}, and this block would still be size {size}."
    :stops_block(_, _) => "The ice has nowhere to go."
    :delivered_block => "A block that's been delivered stays put."
  }
}

pub view Status(game: session, advice: Advice?, is_thinking: Bool, tip: Str) {
  <div class="message" role="status">
    if game.is_solved {
      <p>"Delivered in {game.attempt.moves.size.with_noun("move", "moves")}!"</p>
    } else if game.refusal is some(refusal) {
      <p class="trouble">{explain(refusal)}</p>
    } else if is_thinking {
      <p>"The foreman is thinking…"</p>
    } else if advice is some(given) {
      <Hint advice={given} on.back={game.go_back(value)}/>
    } else if lacks_ice(game.attempt.cellar) {
      <p class="trouble">"Too much has melted to fill the order. Undo, or restart."</p>
    } else {
      <p>{tip}</p>
    }
  </div>
}

view Hint(advice: Advice, on.back: Int) {
  match advice {
    :go(steps) => <p class="directions">{directions(steps)}</p>
    :go_back(moves) => {
      <p class="trouble">
        "There's no way to finish from here. There still was {moves.with_noun("move", "moves")} ago."
      </p>
      <button class="primary" on.click={on.back(moves)}>"Go back"</button>
    }
    :unsure => <p>"The foreman can't tell from here. Restart, and ask again."</p>
  }
}

fn directions(steps: [Direction]) -> Text {
  push = steps.last() else return "There's nothing left to do."
  walk = steps[..steps.size - 1].map(direction => direction.name).join(", ")
  if walk.is_empty() { "Push {push.name}." } else { "Go {walk}, then push {push.name}." }
}
