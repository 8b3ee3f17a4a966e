// Whose turn it is, where they may play, and how the game ends.
import ./board { Color, Spot, lane_count, column_count, speeds }
import ./river { River, Shift, Tally, has_room, is_clear_before }

// A game has this many rounds, unless the players choose fewer.
pub const most_rounds = 16

// Patches are added in this many columns at the upstream end, so each has to survive a journey.
pub const headwaters = 5

pub type Round = Int where 1 <= it <= most_rounds
pub type Turn = Int where 0 <= it <= 2 * most_rounds
pub type Refusal = no_turns_left | too_far_downstream | occupied

// `rounds` is the game's length, and `turns` counts the turns that have been taken.
pub type Game { pub readonly river: River, pub readonly rounds: Round, pub readonly turns: Turn }
  claim @turns <= 2 * @rounds
  // Each player adds exactly one patch a round.
  claim @river.black.placed + @river.brown.placed == @turns
  claim @river.black.placed == @turns / 2 + Int(@turns % 4 == 1)
  claim @river.black.placed <= @rounds and @river.brown.placed <= @rounds
  // The river has shifted once for each round that's been played, until it runs on after the last.
  claim if @turns < 2 * @rounds { @river.shifts == @turns / 2 } else { @river.shifts >= @rounds }
  // From the last round on, each shift clears another column, so the game comes to an end.
  claim if @turns == 2 * @rounds {
    is_clear_before(@river.cells, @river.shifts - @rounds + 1)
      and @river.shifts < @rounds + column_count
  }
  claim @river.shifts <= 25
  // There's room for the round's remaining patches, since lanes 1 and 3 bring in fresh water.
  claim @turns == 2 * @rounds
    or Int(has_room(@river.cells[1])) + Int(has_room(@river.cells[3])) >= 2 - @turns % 2

pub fn Game.new(river_number: Int, rounds: Round = most_rounds) -> Game {
  claim result.turns == 0 and result.rounds == rounds and result.river == River(river_number)

  Game { river: River(river_number), rounds, turns: 0 }
}

// Whether no turn is left. The river may still have to run clear.
pub fn Game.is_finished(self) -> Bool {
  claim result == (@river.black.placed == @rounds and @river.brown.placed == @rounds)

  @turns == 2 * @rounds
}

// The round that the next turn belongs to, counting from 1.
pub fn Game.round(self) -> Int { @turns / 2 + 1 }

// Playing last before a shift is an advantage, so the lead alternates: Black, Brown, Brown, Black.
pub fn Game.to_move(self) -> Color? {
  claim (result is none) == (@river.black.placed == @rounds and @river.brown.placed == @rounds)

  // Whoever has yet to add this round's patch moves. If both have, Black leads the odd rounds.
  claim if result is some(color) {
    (color == :black)
      == if @river.black.placed == @river.brown.placed {
        @river.black.placed % 2 == 0
      } else {
        @river.black.placed < @river.brown.placed
      }
  }

  if @is_finished() { return none }
  if @turns % 4 is 0 | 3 { :black } else { :brown }
}

pub fn Game.refusal(self, spot: Spot) -> Refusal? {
  claim (result is none) == @allows(spot)

  if @is_finished() { return :no_turns_left }
  if spot.column >= headwaters { return :too_far_downstream }
  if @river.cells[spot.lane][spot.column] != :water { return :occupied }
  none
}

pub fn Game.moves(self) -> List<Spot> {
  claim every spot: Spot { result.has(spot) == @allows(spot) }
  claim result.is_empty() == (@turns == 2 * @rounds)

  var spots = List<Spot>()
  for lane in 0..lane_count {
    // Without these invariants, the prover needs a long search to find the proof.
    invariant every other: Spot { spots.has(other) == (@allows(other) and other.lane < lane) }

    for column in 0..headwaters {
      invariant every other: Spot {
        spots.has(other)
          == (@allows(other)
            and (other.lane < lane or (other.lane == lane and other.column < column)))
      }

      spot = Spot { lane, column }
      if @refusal(spot) is none { spots.push(spot) }
    }
  }

  // Lanes 1 and 3 are where there's always room.
  prove @is_finished()
    or spots.has(Spot { lane: 1, column: 0 })
    or spots.has(Spot { lane: 1, column: 1 })
    or spots.has(Spot { lane: 3, column: 0 })
    or spots.has(Spot { lane: 3, column: 1 })

  spots
}

// Adds a patch for the player whose turn it is. Returns the shift, if that ends the round.
pub fn Game.play(edit self, spot: Spot) -> Shift? {
  claim succeeds == (old self).allows(spot)
  claim if fails { identical(self, old self) }
  claim @rounds == old @rounds

  // The patch has the player's color, and starts where they put it.
  claim if succeeds and (old self).to_move() is some(color) {
    match result {
      some(shift) => shift.cells[spot.lane][spot.column + speeds[spot.lane]] == :patch(color)
      none => @river.cells[spot.lane][spot.column] == :patch(color)
    }
  }

  // Nothing else happens to the river: the patch is added, and then any shift follows.
  claim if succeeds {
    match result {
      some(shift) => (old self).trial(spot).shifted() == (@river, shift)
      none => (old self).trial(spot) == @river
    }
  }

  // The river shifts once after each round's second patch, and at no other turn.
  claim if succeeds {
    @turns == old @turns + 1 and (result is not none) == (@turns % 2 == 0)
  }

  claim @river.shifts == old @river.shifts + Int(succeeds and @turns % 2 == 0)

  @river = @trial(spot)
  @turns += 1
  if @turns % 2 == 0 { @river.shift() } else { none }
}

// The river as it would be with the next patch on this spot, before any shift.
pub fn Game.trial(self, spot: Spot) -> River {
  claim succeeds == @allows(spot)
  claim if succeeds { result.has_same_logs(@river) }
  claim if succeeds and @to_move() is some(color) {
    every lane in 0..lane_count {
      every column in 0..column_count {
        result.cells[lane][column]
          == if lane == spot.lane and column == spot.column {
            :patch(color)
          } else {
            @river.cells[lane][column]
          }
      }
    }
  }

  claim if succeeds {
    every color: Color {
      result.tally(color) == Tally {
        ..@river.tally(color),
        placed: @river.tally(color).placed + Int(@to_move() == color),
      }
    }
  }

  if @refusal(spot) is some(reason) { fail reason }
  var tried = @river
  tried.place(@to_move() else panic("a move was allowed with no turns left"), spot)
  tried
}

// After the last round, the river runs on until it's clear. Returns the next of those shifts.
pub fn Game.run_on(edit self) -> Shift? {
  require @is_finished()
  claim @turns == old @turns and @rounds == old @rounds
  claim (result is none) == (old @river).is_clear()

  // Nothing happens to the river but the shift that's returned.
  claim match result {
    some(shift) => (old @river).shifted() == (@river, shift)
    none => @river == old @river
  }

  if @river.is_clear() { none } else { @river.shift() }
}

// The color with more points so far, or none if they're level.
pub fn Game.leader(self) -> Color? {
  claim (result == :black) == (@river.black.points > @river.brown.points)
  claim (result == :brown) == (@river.brown.points > @river.black.points)

  lead = @river.black.points - @river.brown.points
  if lead > 0 { :black } else if lead < 0 { :brown } else { none }
}

// The limits are spelled out as README.md has them, so that a slip in a constant breaks a proof.
pub spec fn Game.allows(self, spot: Spot) -> Bool {
  @turns < 2 * @rounds and spot.column < 5 and @river.cells[spot.lane][spot.column] == :water
}
