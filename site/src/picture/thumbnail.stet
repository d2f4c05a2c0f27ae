// A small, plain map of a cellar.
import ../rules/cellar { Cellar }
import ../rules/grid { Square }

fn color_of(cellar: Cellar, square: Square) -> Literal {
  match cellar.room.tile(square) {
    :wall => "none"
    :stone if cellar.water.is_wet(square) => "#4a8ab2"
    :stone => "#6b5545"
    :shelf => "#a3652b"
    :bay(_) => "#ffcd62"
  }
}

pub view Thumbnail(cellar: Cellar) {
  <svg
    viewBox="-5 -5 {cellar.room.width() * 10} {cellar.room.height() * 10}"
    width="100%"
    height="84"
    aria-hidden="true"
  >
    for i, square in cellar.room.squares() key i {
      <g transform="translate({square.x * 10} {square.y * 10})">
        <rect x="-4.6" y="-4.6" width="9.2" height="9.2" rx="1" fill={color_of(cellar, square)}/>
        if cellar.block_at(square) is not none {
          <rect x="-3.4" y="-3.4" width="6.8" height="6.8" rx="1.5" fill="#c5eefc"/>
        }
        if cellar.porter == square { <circle r="3.2" fill="#e8573f"/> }
      </g>
    }
  </svg>
}
