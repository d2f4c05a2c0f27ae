// A small, plain map of a cellar.
import ../rules/plan { Mark, Plan }

table color_of(mark: Mark) -> Literal {
  :wall                          => "none"
  :spill                         => "#4a8ab2"
  :stone or :porter or :block(_) => "#6b5545"
  :shelf                         => "#a3652b"
  :bay(_)                        => "#ffcd62"
}

pub view Thumbnail(plan: Plan, height: Int = 84) {
  live room = plan.room()

  <svg
    viewBox="-5 -5 {@room.width() * 10} {@room.height() * 10}"
    width="100%"
    height={height}
    aria-hidden="true"
  >
    for i, square in @room.squares() key i {
      mark = plan.mark(square)
      <g transform="translate({square.x * 10} {square.y * 10})">
        <rect x="-4.6" y="-4.6" width="9.2" height="9.2" rx="1" fill={color_of(mark)}/>
        if mark is :block(_) {
          <rect x="-3.4" y="-3.4" width="6.8" height="6.8" rx="1.5" fill="#c5eefc"/>
        }
        if mark == :porter { <circle r="3.2" fill="#e8573f"/> }
      </g>
    }
  </svg>
}
