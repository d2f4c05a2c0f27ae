// The delivery note, which lists what's been ordered and keeps the count of moves.
import icons { Icon }
import ../rules/attempt { Attempt }

// Its children go beside the count.
pub view Docket(attempt: Attempt, children: view()) {
  live room = attempt.cellar.room

  <section class="docket" aria-label="Delivery note">
    <h2>"Delivery note"</h2>
    <ul>
      for i, square in @room.squares() key i {
        if @room.tile(square) is :bay(size) {
          <OrderLine size={size} is_delivered={attempt.cellar.block_at(square) is not none}/>
        }
      }
    </ul>
    <dl>
      <div><dt>"Moves"</dt><dd id="moves">{attempt.moves.size}</dd></div>
      children()
    </dl>
    <p>"Trails last {attempt.cellar.water.drying_time.with_noun("move", "moves")}"</p>
  </section>
}

pub view Targets(par: Int, best: Int?) {
  <div><dt>"Par"</dt><dd id="par">{par}</dd></div>
  <div>
    <dt>"Best"</dt>
    <dd id="best">
      if best is some(moves) { {moves} } else { "–" }
    </dd>
  </div>
}

view OrderLine(size: Int, is_delivered: Bool) {
  <li class.done={is_delivered}>
    <Icon name={if is_delivered { icons.square_check_big } else { icons.square }}/>
    <span>"Size {size} "</span>
    <small>
      if is_delivered { "delivered" } else { "waiting" }
    </small>
  </li>
}
