// One turn: a roll, and the pileup that it sets off.
import ./bed { Bed, Row, Side, Who }
import ./laws { outcome_of }
import ./motion { CatDisturbed }
import ./position { Position, has_same_cloth, toddler_length }
import ./sense { is_playable, is_sensible, keeps_sides_of_cat }

pub data Roll { who: Who, toward: Side }

pub const every_roll = [
  Roll { who: :ada, toward: :left },
  Roll { who: :ada, toward: :right },
  Roll { who: :otto, toward: :left },
  Roll { who: :otto, toward: :right },
]

pub type Stunt = rolls | winds | pays_out | is_shoved | is_spun | bounces | recoils

// One thing that happens to one sleeper, and where it leaves everyone.
pub data Beat { who: Who, stunt: Stunt, position: Position }

pub type Turn {
  pub readonly start: Position,
  pub readonly end: Position,
  pub readonly beats: List<Beat>,
}
  // The blanket never gains or loses cloth, even in the middle of a pileup.
  claim has_same_cloth(@end, @start)
  claim every beat in @beats { has_same_cloth(beat.position, @start) }
  // It ends where its last stage does.
  claim @end == (@beats.last()?.position else @start)

// At every stage, nobody has passed through anyone or crossed the cat, and whoever's wrapped in a
// stripe lies under it.
pub spec fn makes_sense(bed: Bed, turn: Turn) -> Bool {
  is_sensible(bed, turn.end)
    and keeps_sides_of_cat(bed, turn.end, turn.start)
    and every beat in turn.beats {
      is_sensible(bed, beat.position) and keeps_sides_of_cat(bed, beat.position, turn.start)
    }
}

// Returns none if any part of the turn would disturb the cat. Then none of it happens.
pub fn play(bed: Bed, position: Position, roll: Roll) -> Turn? {
  claim if result is some(turn) { turn.start == position }
  claim if is_playable(bed, position) and result is some(turn) { makes_sense(bed, turn) }

  // The stages are just those that the laws give, down to each sleeper's square and wraps.
  claim if is_playable(bed, position) and result is some(turn) {
    turn.beats.map(outcome_of) == laws.outcomes(bed, position, roll)
  }

  var turn = Turn { start: position, end: position, beats: [] }
  {
    turn.roll(bed, roll)
    turn.bounce(bed, roll)
    turn.recoil(bed)
  } catch CatDisturbed(_) {
    return none
  }

  turn
}

fn Turn.add(edit self, who: Who, stunt: Stunt, take position: Position) {
  proved require has_same_cloth(position, @start)

  @beats.push(Beat { who, stunt, position })
  @end = position
}

fn Turn.roll(edit self, bed: Bed, roll: Roll) {
  claim if succeeds and makes_sense(bed, old self) and is_playable(bed, old @end) {
    makes_sense(bed, self) and goes_on(self, old self, laws.after_roll(bed, old @end, roll))
  }

  var next = @end
  partner = roll.who.partner()
  is_shoved = make_room(bed, edit next, roll)
  is_spun = motion.would_yank_partner(bed, next, roll.who, roll.toward)
  if is_spun {
    knock(bed, edit next, partner, roll.toward.opposite(), max(next.most_wraps(partner), 1))
  }

  motion.turn_over(bed, edit next, roll.who, roll.toward)
  if is_spun {
    @add(partner, :is_spun, next)
  } else if is_shoved {
    @add(partner, :is_shoved, next)
  } else {
    @add(roll.who, plain_stunt(@end, next, roll.who), next)
  }
}

fn plain_stunt(before: Position, after: Position, who: Who) -> Stunt {
  gained = Row.all.map(row => after.stripe(row).wraps_on(who) - before.stripe(row).wraps_on(who))
  if gained.has(1) { return :winds }
  if gained.has(-1) { :pays_out } else { :rolls }
}

// A sleeper who rolls on to the spring is thrown one square further. A fall ends the turn first, or
// the toddler could be pushed off after a parent.
fn Turn.bounce(edit self, bed: Bed, roll: Roll) {
  claim if succeeds and makes_sense(bed, old self) { makes_sense(bed, self) }
  claim if succeeds and makes_sense(bed, old self) and (old @beats).last() is some(beat) {
    goes_on(self, old self, laws.after_bounce(bed, outcome_of(beat), roll))
  }

  if bed.spring != @end.column(roll.who) or @end.status(bed) == :on_the_floor { return }
  var next = @end
  _ = make_room(bed, edit next, roll)
  knock(bed, edit next, roll.who, roll.toward, 1)
  @add(roll.who, :bounces, next)
}

// A sleeper who ends up beside cold feet leaps two squares away, unless a fall has ended the turn.
fn Turn.recoil(edit self, bed: Bed) {
  claim if succeeds and makes_sense(bed, old self) { makes_sense(bed, self) }
  claim if succeeds and makes_sense(bed, old self) and (old @beats).last() is some(beat) {
    goes_on(self, old self, laws.after_recoil(bed, outcome_of(beat)))
  }

  culprit = bed.cold_feet else return
  are_touching = @end.column(:otto) - @end.column(:ada) == 1
  if not are_touching or @end.status(bed) == :on_the_floor { return }
  var next = @end
  knock(bed, edit next, culprit.partner(), if culprit == :ada { :right } else { :left }, 2)
  @add(culprit.partner(), :recoils, next)
}

// Pushes along whoever's in the way of a roll, and returns true if that includes the partner.
fn make_room(bed: Bed, edit position: Position, roll: Roll) -> Bool {
  step = roll.toward.step
  var needed = position.column(roll.who) + step
  if position.toddler is some(toddler) and toddler <= needed < toddler + toddler_length {
    position.toddler = toddler + step
    needed += toddler_length * step
  }

  if position.column(roll.who.partner()) != needed { return false }
  knock(bed, edit position, roll.who.partner(), roll.toward, 1)
  true
}

// Nobody comes to rest on the spring.
fn knock(bed: Bed, edit position: Position, who: Who, toward: Side, squares: Int) {
  claim if succeeds
      and squares >= 0
      and sense.blanket_fits(bed, old position)
      and -1 <= (old position).columns.get(who) <= bed.width {
    laws.sleeper(position, who)
      == laws.knocked(bed, laws.sleeper(old position, who), toward, squares)
  }

  lands_on_spring = bed.spring == position.column(who) + squares * toward.step
  motion.tumble(
    bed,
    edit position,
    who,
    toward,
    if lands_on_spring { squares + 1 } else { squares },
  )
}

// A turn has gained a stage with this outcome, or is as it was if there's no outcome.
spec fn goes_on(after: Turn, before: Turn, outcome: laws.Outcome?) -> Bool {
  expected = outcome else return identical(after, before)
  beat = after.beats.last() else return false
  after.beats == before.beats + [beat] and outcome_of(beat) == expected
}
