// What a player counts on from a whole turn, whatever its stages. These are worded without
// laws.stet, so they'd catch a mistake that was made both there and in the code.
import ./bed { Bed, Row }
import ./laws
import ./position { Position }
import ./sense { is_playable }
import ./turn { Roll, play }

// Only the roller can gain a wrap, and only one of each stripe. A spin leaves its victim none.
pub proof fn wraps_add_up(bed: Bed, start: Position, roll: Roll) {
  require is_playable(bed, start)
  claim if play(bed, start, roll) returns some(turn) {
    every row in 0..3 {
      (after, before) = (turn.end.stripes[row].wraps, start.stripes[row].wraps)
      partner = roll.who.partner()
      after.get(roll.who).abs() <= before.get(roll.who).abs() + 1
        and after.get(partner).abs() <= before.get(partner).abs()
        and every beat in turn.beats { beat.stunt != :is_spun or after.get(beat.who) == 0 }
    }
  }
}

// Nobody is spun without the warning of strain lines.
pub proof fn spins_are_foreseen(bed: Bed, start: Position, roll: Roll) {
  require is_playable(bed, start), start.status(bed) == :restless
  require every row: Row {
    start.is_strained(bed, row) returns _ and not start.is_strained(bed, row)
  }

  claim if play(bed, start, roll) returns some(turn) {
    every beat in turn.beats { beat.stunt != :is_spun }
  }

  // The laws spin someone only for a yank, and the stripe that was yanked would be strained.
  prove not laws.yanks_partner(start, roll.who, roll.toward)
}

// Unless someone has fallen, nobody's left beside cold feet, or on a spring that was clear.
pub proof fn everyone_settles(bed: Bed, start: Position, roll: Roll) {
  require is_playable(bed, start)
  claim if play(bed, start, roll) returns some(turn)
      and bed.has_mattress_at(turn.end.columns.ada)
      and bed.has_mattress_at(turn.end.columns.otto) {
    (bed.cold_feet is none or turn.end.columns.otto - turn.end.columns.ada > 1)
      and (is_on_spring(bed, start) or not is_on_spring(bed, turn.end))
  }
}

spec fn is_on_spring(bed: Bed, position: Position) -> Bool {
  bed.spring == position.columns.ada or bed.spring == position.columns.otto
}

// The cat is never blamed on a night when she isn't there.
pub proof fn only_the_cat_objects(bed: Bed, start: Position, roll: Roll) {
  require is_playable(bed, start), bed.cat is none
  claim if play(bed, start, roll) returns turn { turn is not none }
}
