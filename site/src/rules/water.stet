// The meltwater on the floor, and how it dries.
import ./grid { Square }

pub const max_drying_time = 12

// How many moves a fresh trail stays slick for.
pub type DryingTime = Int where 1 <= it <= max_drying_time

// Each square remembers when it'll be dry, so a move only has to advance the clock.
pub type Water { pub readonly drying_time: DryingTime, now: Size, dry_at: Map<Square, Size> }
  claim every _, dry_at in @dry_at { dry_at <= @now + @drying_time }

pub fn Water.new(drying_time: DryingTime) -> Water { Water { drying_time, now: 0, dry_at: Map() } }

// How many more moves will find this square wet.
pub fn Water.moves_left(self, square: Square) -> Int {
  dry_at = @dry_at.get(square) else return 0
  max(dry_at - @now, 0)
}

pub fn Water.is_wet(self, square: Square) -> Bool { @moves_left(square) > 0 }

// Each wet square, with the moves that it has left.
pub fn Water.puddles(self) -> List<(Square, Int)> {
  claim every puddle in result { @is_wet(puddle.0) and puddle.1 == @moves_left(puddle.0) }
  claim every square: Square {
    if @is_wet(square) { result.has((square, @moves_left(square))) }
  }

  claim result.all_distinct(puddle => puddle.0)

  var puddles = List<(Square, Int)>()
  for square, dry_at in @dry_at {
    if dry_at > @now { puddles.push((square, dry_at - @now)) }
  }

  puddles
}

pub fn Water.evaporate(edit self) {
  claim @drying_time == old @drying_time
  claim every square: Square {
    @moves_left(square) == max((old self).moves_left(square) - 1, 0)
  }

  @now += 1
}

pub fn Water.soak(edit self, squares: [Square]) {
  claim @drying_time == old @drying_time
  claim every square: Square {
    @moves_left(square)
      == if squares.has(square) { @drying_time } else { (old self).moves_left(square) }
  }

  for square in squares { @dry_at[square] = @now + @drying_time }
}
