// The twenty cellars that come with the page. The first eight each teach one thing.
import ./grid { parse_moves }
import ./plan { Plan }
import ./puzzle { Puzzle, issue }
import ./water { DryingTime }

pub table Chapter | title: Str {
  dock            | "The loading dock"
  pantry          | "The pantry"
  vault           | "The wine vault"
  deep            | "The deep cellar"
}

pub data Level {
  chapter: Chapter,
  name: Text,
  tip: Text,
  drying_time: DryingTime,
  plan: Text,
  solution: Text,
}

pub fn Level.puzzle(self) -> Puzzle {
  @issued() else panic("a numbered cellar's solution doesn't solve it")
}

fn Level.issued(self) -> Puzzle? {
  plan = try Plan.parse(@plan, @drying_time)
  issue(try plan.cellar(), try parse_moves(@solution))
}

pub const levels: List<Level> = [
  Level {
    chapter: :dock,
    name: "First delivery",
    tip: "Every push melts one layer. The bay wants a 2, so this 5 has three pushes in it.",
    drying_time: 6,
    plan: """
      #....##
      @.5....
      ....b..
      #.....#
      """,
    solution: "RRRURD",
  },
  Level {
    chapter: :dock,
    name: "The long way round",
    tip: "A bay turns away anything but its own size. Melt this block down on a detour.",
    drying_time: 4,
    plan: """
      .....#
      @5.a..
      ......
      #.....
      """,
    solution: "URDLDRRDRU",
  },
  Level {
    chapter: :dock,
    name: "Somebody spilled",
    tip: "Ice skates over water for a single layer. Hurry, though: the puddles are drying.",
    drying_time: 6,
    plan: """
      ...##...
      ..3~~~~b
      ...##...
      @..###..
      """,
    solution: "UURR",
  },
  Level {
    chapter: :dock,
    name: "Back on your tracks",
    tip: "A block wets the floor as it goes, and it can skate on its own trail.",
    drying_time: 7,
    plan: """
      .....##
      ...6@.b
      .....##
      """,
    solution: "LULLDRRRR",
  },
  Level {
    chapter: :dock,
    name: "The sacrifice",
    tip: "The 4 can't make it over dry stone. Nobody ordered the 2.",
    drying_time: 9,
    plan: """
      ....###
      .4..2@b
      ....###
      """,
    solution: "LLULLLDRRRRR",
  },
  Level {
    chapter: :pantry,
    name: "Mind your head",
    tip: "Ice fits under a shelf if the push leaves it at size 2 or less. You never do.",
    drying_time: 7,
    plan: """
      ...#...
      .3.1=a.
      ...#...
      @..#...
      """,
    solution: "URRURLULLDRR",
  },
  Level {
    chapter: :pantry,
    name: "Two in a row",
    tip: "Blocks that touch move together, and each one loses a layer.",
    drying_time: 5,
    plan: """
      ....#..
      .54.=a.
      @...#..
      """,
    solution: "URRR",
  },
  Level {
    chapter: :pantry,
    name: "Let it dry",
    tip: "Water isn't always your friend. Pace about, and it will go.",
    drying_time: 7,
    plan: """
      .....##
      @4~~~~.
      ###a###
      """,
    solution: "UDUDUDUDRRURD",
  },
  Level {
    chapter: :pantry,
    name: "Tandem",
    tip: "Sometimes a block has to slide away from its bay to get a run at it.",
    drying_time: 8,
    plan: """
      ....#.
      .#...@
      c..74.
      """,
    solution: "DLLUULLLDDRRURRRDL",
  },
  Level {
    chapter: :pantry,
    name: "Thin ice",
    tip: "The 7 has only two layers to spare, and the clock is short.",
    drying_time: 5,
    plan: """
      .e....
      ...3..
      ..@7.#
      ..#..#
      """,
    solution: "URURRDLDDLULURRUL",
  },
  Level {
    chapter: :vault,
    name: "Shuttle run",
    tip: "One block, one floor, and a longer run each time.",
    drying_time: 8,
    plan: """
      =###..
      ...#..
      a@.7..
      ###...
      """,
    solution: "RRDRRULUDLLULLDRRRDRRUL",
  },
  Level {
    chapter: :vault,
    name: "Slipway",
    tip: "Lay the water where the big block will need it, and then get behind it.",
    drying_time: 8,
    plan: """
      c#@2.=
      ..7...
      ...=#.
      =#..##
      """,
    solution: "RDLDLLURRURRDLLDLLU",
  },
  Level {
    chapter: :vault,
    name: "Corked",
    tip: "Small ice can go where you can't.",
    drying_time: 7,
    plan: """
      .......
      .2=@5..
      a....#.
      ###=...
      """,
    solution: "RURRDLULLLLLDRURRRDLULLLD",
  },
  Level {
    chapter: :vault,
    name: "Double order",
    tip: "No block is spare here, so they'll have to share their water.",
    drying_time: 6,
    plan: """
      ##..##
      ..7d.#
      b.5.@#
      #..=.#
      .....=
      """,
    solution: "LLRUULDLLDRURRRDLLLDDRUULUR",
  },
  Level {
    chapter: :vault,
    name: "Backstop",
    tip: "A skating block stops when it meets another.",
    drying_time: 6,
    plan: """
      #.....
      ..67.d
      ..#.=#
      @.a...
      """,
    solution: "UURRURRRDLULLLDRLDLDR",
  },
  Level {
    chapter: :deep,
    name: "Bucket brigade",
    tip: "Spend the small blocks, so that the large one arrives almost whole.",
    drying_time: 8,
    plan: """
      #..###
      ..744e
      ......
      #...@.
      """,
    solution: "URULDLLURDRRULDLLLLUR",
  },
  Level {
    chapter: :deep,
    name: "Three of a kind",
    tip: "Every block has a bay. The question is which.",
    drying_time: 9,
    plan: """
      ###c..
      .a.5..
      #.44@a
      ....##
      #...##
      """,
    solution: "LRUULDLLDRDDRUDLLUURRR",
  },
  Level {
    chapter: :deep,
    name: "Heavy goods",
    tip: "Both orders are large, so let each big block skate on the other's trail.",
    drying_time: 6,
    plan: """
      #..=..#
      #..2#..
      ...7...
      ...6@c#
      ##=d...
      """,
    solution: "ULUDULLDRDRLUURDRRDLULLLDR",
  },
  Level {
    chapter: :deep,
    name: "Crosscurrents",
    tip: "The same trail can carry ice both ways.",
    drying_time: 8,
    plan: """
      ...=###
      ...#=..
      ..#.d3b
      .@7....
      b.35...
      """,
    solution: "RRURRDDLUDLULLLDRURRRRDL",
  },
  Level {
    chapter: :deep,
    name: "Last orders",
    tip: "Three bays, four blocks, and everything that you've learned.",
    drying_time: 6,
    plan: """
      ##.a####
      #..3....
      @b.5..3=
      ..#..2.=
      .=..#.b.
      """,
    solution: "RRRDRRULDRRLUURDLLLLUURDRDDLU",
  },
]
