// What there is to hear when a move is made.
import ./cellar { Cellar }

pub type Noise = footstep | bump | scrape | skate | drip | delivery | fanfare

// Where several things happen at once, the most important is heard.
pub fn noise_between(before: Cellar, after: Cellar) -> Noise {
  if after.is_solved() { return :fanfare }
  if after.sizes_wanted() != before.sizes_wanted() { return :delivery }

  var noise = Noise.footstep
  for i, block in after.blocks {
    distance = block.at.distance_to(before.blocks[i].at)
    if distance > 1 { return :skate }
    if distance == 1 and noise != :drip {
      noise = if block.is_melted() { :drip } else { :scrape }
    }
  }

  noise
}
