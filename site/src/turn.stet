// One turn: a roll, and the pileup that it sets off.
import ./bed { Bed, Row, Side, Who }
import ./laws { outcome_of }
import ./motion { CatDisturbed }
import ./position { Position, has_same_cloth, toddler_length }
import ./sense { could_follow, is_playable }

part proofs/turn

pub data Roll { who: Who, toward: Side }

pub fn Roll.reversed(self) -> Roll { Roll { who: @who, toward: @toward.opposite() } }

pub const every_roll = [
  Roll { who: :ada, toward: :left },
  Roll { who: :ada, toward: :right },
  Roll { who: :otto, toward: :left },
  Roll { who: :otto, toward: :right },
]

pub type Stunt = rolls | winds | pays_out | is_shoved | is_spun | bounces | recoils

// One thing that happens to one sleeper, and where it leaves everyone.
pub data Beat { who: Who, stunt: Stunt, position: Position }

pub type Turn {
  pub readonly start: Position,
  pub readonly end: Position,
  pub readonly beats: List<Beat>,
}
  // The blanket never gains or loses cloth, even in the middle of a pileup.
  claim has_same_cloth(@end, @start)
  claim every beat in @beats { has_same_cloth(beat.position, @start) }
  // It ends where its last stage does.
  claim @end == (@beats.last()?.position else @start)

// At every stage, nobody has passed through anyone or crossed the cat, no cloth has slid from one
// side of her to the other, and whoever's wrapped in a stripe lies under it.
pub spec fn makes_sense(bed: Bed, turn: Turn) -> Bool {
  could_follow(bed, turn.end, turn.start)
    and every beat in turn.beats { could_follow(bed, beat.position, turn.start) }
}

// Returns none if any part of the turn would disturb the cat. Then none of it happens.
pub fn play(bed: Bed, position: Position, roll: Roll) -> Turn? {
  claim if result is some(turn) { turn.start == position }
  claim if is_playable(bed, position) and result is some(turn) { makes_sense(bed, turn) }
  claim if is_playable(bed, position) { (result is none) == laws.disturbs_cat(bed, position, roll) }

  // The stages are just those that the laws give, down to each sleeper's square and wraps.
  claim if is_playable(bed, position) and result is some(turn) {
    turn.beats.map(outcome_of) == laws.outcomes(bed, position, roll)
  }

  var turn = Turn { start: position, end: position, beats: [] }
  {
    turn.roll(bed, roll)
    turn.bounce(bed, roll)
    turn.recoil(bed)
  } catch CatDisturbed(_) {
    return none
  }

  turn
}

fn Turn.add(edit self, who: Who, stunt: Stunt, take position: Position) {
  proved require has_same_cloth(position, @start)

  @beats.push(Beat { who, stunt, position })
  @end = position
}

fn Turn.roll(edit self, bed: Bed, roll: Roll) {
  claim if is_playable(bed, old @end) {
    fails
      == (laws.tugs_cat(bed, old @end, roll)
        or laws.reaches_cat(bed, old @end, laws.after_roll(bed, old @end, roll)))
  }

  claim if succeeds and makes_sense(bed, old self) and is_playable(bed, old @end) {
    makes_sense(bed, self) and goes_on(self, old self, laws.after_roll(bed, old @end, roll))
  }

  var next = @end
  partner = roll.who.partner()
  is_shoved = make_room(bed, edit next, roll)
  proof if is_playable(bed, @end) {
    prove laws.yanks_partner(next, roll.who, roll.toward)
      == laws.yanks_partner(@end, roll.who, roll.toward)
    prove if laws.yanks_partner(@end, roll.who, roll.toward) { next == @end }
  }

  is_spun = spin_if_taut(bed, edit next, roll)
  proof if is_playable(bed, @end) {
    prove not (is_shoved and is_spun)
    prove is_ready(bed, next, @end, roll, is_spun)
  }

  motion.turn_over(bed, edit next, roll.who, roll.toward)
  proof if is_playable(bed, @end) {
    spec expected = laws.after_roll(bed, @end, roll)
    prove not laws.tugs_cat(bed, @end, roll)
    prove laws.sleeper(next, partner) == expected.sleeper(partner)
    prove laws.sleeper(next, roll.who) == expected.sleeper(roll.who)
    prove not laws.reaches_cat(bed, @end, expected)
    prove could_follow(bed, next, @end)
  }

  if is_spun {
    @add(partner, :is_spun, next)
  } else if is_shoved {
    @add(partner, :is_shoved, next)
  } else {
    @add(roll.who, plain_stunt(@end, next, roll.who), next)
  }
}

// Spins the partner away if a roll would yank them, and returns true if so.
fn spin_if_taut(bed: Bed, edit position: Position, roll: Roll) -> Bool {
  spec before = old position
  spec is_taut = laws.yanks_partner(before, roll.who, roll.toward)
  claim has_same_cloth(position, before)
  claim if succeeds and is_playable(bed, before) { sense.stays_pinned(bed, position, before) }
  claim if not is_taut { succeeds and not result and position == before }
  claim if fails and is_playable(bed, before) {
    laws.reaches_cat(bed, before, laws.after_roll(bed, before, roll))
  }

  claim if succeeds and is_taut and is_playable(bed, before) {
    is_ready(bed, position, before, roll, result)
  }

  if not motion.would_yank_partner(bed, position, roll.who, roll.toward) { return false }
  partner = roll.who.partner()
  knock(bed, edit position, partner, roll.toward.opposite(), max(position.most_wraps(partner), 1))
  true
}

fn plain_stunt(before: Position, after: Position, who: Who) -> Stunt {
  gained = Row.all.map(row => after.stripe(row).wraps_on(who) - before.stripe(row).wraps_on(who))
  if gained.has(1) { return :winds }
  if gained.has(-1) { :pays_out } else { :rolls }
}

// A sleeper who rolls on to the spring is thrown one square further. A fall ends the turn first, or
// the toddler could be pushed off after a parent.
fn Turn.bounce(edit self, bed: Bed, roll: Roll) {
  claim if makes_sense(bed, old self) and (old @beats).last() is some(beat) {
    fails
      == (laws.after_bounce(bed, outcome_of(beat), roll) is some(outcome)
        and laws.reaches_cat(bed, old @end, outcome))
  }

  claim if succeeds and makes_sense(bed, old self) { makes_sense(bed, self) }
  claim if succeeds and makes_sense(bed, old self) and (old @beats).last() is some(beat) {
    goes_on(self, old self, laws.after_bounce(bed, outcome_of(beat), roll))
  }

  if bed.spring != @end.column(roll.who) or @end.status(bed) == :on_the_floor { return }
  var next = @end
  _ = make_room(bed, edit next, roll)
  knock(bed, edit next, roll.who, roll.toward, 1)
  @add(roll.who, :bounces, next)
}

// A sleeper who ends up beside cold feet leaps two squares away, unless a fall has ended the turn.
fn Turn.recoil(edit self, bed: Bed) {
  claim if makes_sense(bed, old self) and (old @beats).last() is some(beat) {
    fails
      == (laws.after_recoil(bed, outcome_of(beat)) is some(outcome)
        and laws.reaches_cat(bed, old @end, outcome))
  }

  claim if succeeds and makes_sense(bed, old self) { makes_sense(bed, self) }
  claim if succeeds and makes_sense(bed, old self) and (old @beats).last() is some(beat) {
    goes_on(self, old self, laws.after_recoil(bed, outcome_of(beat)))
  }

  culprit = bed.cold_feet else return
  are_touching = @end.column(:otto) - @end.column(:ada) == 1
  if not are_touching or @end.status(bed) == :on_the_floor { return }
  var next = @end
  knock(bed, edit next, culprit.partner(), if culprit == :ada { :right } else { :left }, 2)
  @add(culprit.partner(), :recoils, next)
}

// Pushes along whoever's in the way of a roll, and returns true if that includes the partner.
fn make_room(bed: Bed, edit position: Position, roll: Roll) -> Bool {
  spec before = old position
  spec from = before.columns.get(roll.who)
  spec partner = laws.sleeper(before, roll.who.partner())
  spec is_in_the_way = laws.shoves(from, roll.toward, before.toddler, partner.column)
  spec pushed = if is_in_the_way { laws.knocked(bed, partner, roll.toward, 1) } else { partner }
  claim has_same_cloth(position, before)
  claim if succeeds and is_playable(bed, before) { sense.stays_pinned(bed, position, before) }
  claim if is_playable(bed, before) { fails == laws.meets_cat(bed, partner.column, pushed.column) }
  claim if succeeds and is_playable(bed, before) {
    result == is_in_the_way
      and laws.sleeper(position, roll.who) == laws.sleeper(before, roll.who)
      and laws.sleeper(position, roll.who.partner()) == pushed
      and position.toddler == laws.nudged(before.toddler, from, roll.toward)
      and sense.blanket_fits(bed, position)
      and motion.rolls_alike(bed, position, before, roll.who, roll.toward, roll.toward)
      and (result or position.stripes == before.stripes)
  }

  step = roll.toward.step
  var needed = position.column(roll.who) + step
  if position.toddler is some(toddler) and toddler <= needed < toddler + toddler_length {
    position.toddler = toddler + step
    needed += toddler_length * step
  }

  if position.column(roll.who.partner()) != needed { return false }
  knock(bed, edit position, roll.who.partner(), roll.toward, 1)
  true
}

// Nobody comes to rest on the spring.
fn knock(bed: Bed, edit position: Position, who: Who, toward: Side, squares: Int) {
  spec before = laws.sleeper(old position, who)
  spec after = laws.knocked(bed, before, toward, squares)
  spec starts_well =
    squares >= 0 and -1 <= before.column <= bed.width and sense.blanket_fits(bed, old position)
  claim if starts_well { fails == laws.meets_cat(bed, before.column, after.column) }
  claim if starts_well and succeeds { laws.sleeper(position, who) == after }

  lands_on_spring = bed.spring == position.column(who) + squares * toward.step
  motion.tumble(
    bed,
    edit position,
    who,
    toward,
    if lands_on_spring { squares + 1 } else { squares },
  )
}
