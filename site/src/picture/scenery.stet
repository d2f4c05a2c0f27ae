// The drawings of things that stay put.
import ../rules/grid { Direction, Square }
import ../rules/room { Room, shelf_clearance }
import ./geometry { placement, variety }

// The patterns and gradients that every picture shares. The page draws this once.
pub view Paints() {
  <svg class="paints" aria-hidden="true">
    <defs>
      <pattern id="masonry" width="100" height="100" patternUnits="userSpaceOnUse">
        <rect width="100" height="100" fill="#2c1b15"/>
        <path d="M0 24h100M0 74h100M25 24v50M75 0v24M75 74v26" stroke="#21130e" stroke-width="3"/>
      </pattern>
      <radialGradient id="lamplight">
        <stop offset="0" stop-color="#ffc46b" stop-opacity="0.5"/>
        <stop offset="0.35" stop-color="#ffa43c" stop-opacity="0.17"/>
        <stop offset="1" stop-color="#ff9430" stop-opacity="0"/>
      </radialGradient>
      <linearGradient id="shade" x2="0" y2="1">
        <stop offset="0" stop-color="#190c06" stop-opacity="0.55"/>
        <stop offset="1" stop-color="#190c06" stop-opacity="0"/>
      </linearGradient>
      <linearGradient id="ice" x2="1" y2="1">
        <stop offset="0" stop-color="#f6feff"/>
        <stop offset="1" stop-color="#9fe0f7"/>
      </linearGradient>
    </defs>
  </svg>
}

// A piece of wall that stands nearly alone is drawn as a barrel.
fn is_barrel(room: Room, square: Square) -> Bool {
  open_sides = Direction.all.count(direction => room.tile(square.next(direction)) != :wall)
  room.tile(square) == :wall and open_sides >= 3
}

fn is_masonry(room: Room, square: Square) -> Bool {
  room.tile(square) == :wall and not is_barrel(room, square)
}

pub view Ground(room: Room) {
  // The masonry runs far past the room, to fill a stage of any shape.
  <rect x="-2000" y="-2000" width="5000" height="5000" fill="url(#masonry)"/>
  for i, square in room.squares() key i {
    if not is_masonry(room, square) {
      <g transform={placement(square)}>
        <Flagstone kind={variety(square, 5)}/>
        if is_masonry(room, square.next(:up)) { <WallFace/> }
        if is_barrel(room, square) { <Barrel/> }
      </g>
    }
  }
}

view Flagstone(kind: Int) {
  <rect class="mortar" x="-50.5" y="-50.5" width="101" height="101"/>
  <rect class="stone stone-{kind}" x="-48" y="-48" width="96" height="96" rx="8"/>
  <path class="bevel" d="M-45 36v-75q0-6 6-6h75"/>
  match kind {
    1 => <path class="crack" d="M48 14l-13 4l-6 10l-9 3"/>
    3 => <path class="crack" d="M-30 26h1M-21 33h3M24-28h2"/>
    else => {}
  }
}

view WallFace() {
  <rect class="bricks" x="-50" y="-92" width="100" height="42"/>
  <path
    class="joints"
    d="M-50-78h100M-50-64h100M-25-92v14M25-92v14M0-78v14M-49-78v14M-25-64v14M25-64v14"
  />
  <rect class="coping" x="-50" y="-95" width="100" height="4"/>
  <rect x="-50" y="-50" width="100" height="26" fill="url(#shade)"/>
}

view Barrel() {
  <ellipse class="shadow" cy="36" rx="42" ry="11"/>
  <path class="staves" d="M-33-28q-13 29 0 58q33 22 66 0q13-29 0-58z"/>
  <path class="grain" d="M-18-18q-6 28 0 56M0-14v55M18-18q6 28 0 56"/>
  <path class="hoop" d="M-38-10q38 22 76 0M-37 16q37 22 74 0"/>
  <ellipse class="lid" cy="-28" rx="33" ry="14"/>
  <path class="grain" d="M-29-33h58M-29-23h58"/>
}

pub view Bay(size: Int, ...g) {
  <g class="bay" ...>
    <rect class="hollow" x="-43" y="-43" width="86" height="86" rx="7"/>
    <path
      class="straw"
      d="M-35-22l13-11M-34-31l15 4M20-35l14 12M24-23l10-10M-35 22l12 12M-33 32l14-6M19 34l15-11M25 22l8 12"
    />
    <text class="stencil" y="17">{size}</text>
  </g>
}

// With a block under it, a shelf has no label, and its top is drawn higher to clear the ice.
pub view Shelf(is_covering: Bool = false, ...g) {
  <g class="shelf" class.covering={is_covering} ...>
    <rect class="shadow" x="-46" y="-30" width="92" height="74" rx="4"/>
    <path class="legs" d="M-42-30v75M42-30v75"/>
    <g class="plank">
      <rect class="lid" x="-48" y="-44" width="96" height="54" rx="3"/>
      <path class="grain" d="M-48-26h96M-48-8h96"/>
      <rect class="staves" x="-48" y="8" width="96" height="10" rx="2"/>
      <path class="bottle" d="M-33-10v-22q0-6 5-8v-12h6v12q5 2 5 8v22z"/>
      <rect class="jam" x="-9" y="-35" width="20" height="24" rx="5"/>
      <rect class="label" x="-10" y="-39" width="22" height="7" rx="2"/>
      <path class="cheese" d="M18-12v-11l23-10v21z"/>
    </g>
    if not is_covering {
      <rect class="label" x="-21" y="2" width="42" height="27" rx="4"/>
      <text class="clearance" y="23">"≤{shelf_clearance}"</text>
    }
  </g>
}

pub view Lanterns(room: Room) {
  for x in 1..room.width() by 3 {
    if room.squares().first_where(it => it.x == x and not is_masonry(room, it)) is some(square) {
      <g transform="{placement(square)} translate(0 -76)">
        <circle r="290" fill="url(#lamplight)"/>
        <path class="lantern" d="M-8-13h16l4 28h-24zM-9-14l9-8l9 8M0-22v-7"/>
        <path class="flame" d="M0-7q9 12 0 17q-9-5 0-17"/>
      </g>
    }
  }
}
