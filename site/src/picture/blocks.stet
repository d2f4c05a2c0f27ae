// The drawings of ice.
import ../rules/ice { Block }
import ./geometry { placement, square_size }

// The cube is drawn at the size of the largest block, and scaled down for the others.
fn scale_of(size: Int) -> F64 {
  if size == 0 { 0.0 } else { 0.46 + 0.06 * F64(size) }
}

pub view Cube(size: Int) {
  <g class="cube" style.transform="scale({scale_of(size)})">
    <rect class="shadow" x="-47" y="-24" width="94" height="76" rx="16"/>
    <rect class="side" x="-44" y="-30" width="88" height="75" rx="13"/>
    <rect class="top" x="-44" y="-50" width="88" height="78" rx="13"/>
    // The top shows a ring for each layer inside the outermost.
    for layer in 1..size {
      inset = F64(layer) * 22.0 / F64(size)
      <rect
        class="ring"
        x={inset - 44.0}
        y={inset - 50.0}
        width={88.0 - 2.0 * inset}
        height={78.0 - 2.0 * inset}
        rx="10"
      />
    }
    <path class="glint" d="M-36-24v-11q0-7 7-7h14M-30 36h16M-6 36h3"/>
  </g>
  if size > 0 {
    <text class="size" y="4" font-size={28 + size}>{size}</text>
  }
}

pub view IceBlock(block: Block, is_delivered: Bool, slide_time: Duration) {
  <g
    class={if block.is_melted() { "melted" } else { "block" }}
    class.delivered={is_delivered}
    style.transform="translate({block.at.x * square_size}px, {block.at.y * square_size}px)"
    style.transition-duration="{slide_time.ms()}ms"
  >
    <Cube size={block.size}/>
    if is_delivered {
      <g class="seal" style.animation-delay="{slide_time.ms()}ms">
        <circle cx="33" cy="-33" r="15"/>
        <path d="M26-33l5 6l9-11"/>
      </g>
    }
  </g>
}

// An outline of a square where a block would stop, with the size that the push leaves there, or 0
// for nothing. If a block is there now, the outline is tucked into a corner so as not to hide it.
pub view Landing(block: Block, is_tucked: Bool, shows_size: Bool) {
  <g class="landing" transform={placement(block.at)}>
    <g class.tucked={is_tucked}>
      <rect
        x="-44"
        y="-47"
        width="88"
        height="92"
        rx="14"
        transform="scale({scale_of(if is_tucked { 1 } else { max(block.size, 1) })})"
      />
      if shows_size { <text y="10">{block.size}</text> }
    </g>
  </g>
}
