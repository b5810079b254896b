// One stripe of the blanket. Each square of its cloth is lying flat, rucked up in a fold, or
// wrapped around a sleeper. Only `wind` and `pay_out` can change a stripe, and they only move
// squares from one of those places to another.
import ./bed { Pair, Side, Who, along }

pub type Stripe {
  // It lies flat over these columns and all between them.
  pub readonly left: Int,
  pub readonly right: Int,
  // The column of each fold, from left to right. A heap lists its column several times.
  pub readonly folds: List<Int>,
  // Wraps are positive if they were wound by rolling right, and negative if by rolling left.
  pub readonly wraps: Pair,
}
  claim @left <= @right
  claim every fold in @folds { @left <= fold <= @right }
  claim every later in 0..@folds.size {
    every earlier in 0..later { @folds[earlier] <= @folds[later] }
  }

// Returns none if the stripe wouldn't be in one piece.
pub fn Stripe.laid(left: Int, right: Int, folds: [Int], wraps: Pair) -> Stripe? {
  if left > right or not folds.all(fold => left <= fold <= right) { return none }
  Stripe { left, right, folds: folds.sorted(), wraps }
}

// How many squares of cloth there are, wherever they may be.
pub spec fn cloth(stripe: Stripe) -> Int {
  flat = stripe.right - stripe.left + 1
  flat + stripe.folds.size + stripe.wraps.ada.abs() + stripe.wraps.otto.abs()
}

// The folds in two columns, and in all between them.
pub spec fn slack(stripe: Stripe, one_end: Int, other_end: Int) -> Int {
  stripe.folds.count(fold => min(one_end, other_end) <= fold <= max(one_end, other_end))
}

// The flat squares and folds that lie past a column, on one side of it.
pub spec fn cloth_past(stripe: Stripe, column: Int, side: Side) -> Int {
  if side == :left {
    column - stripe.left + stripe.folds.count(fold => fold < column)
  } else {
    stripe.right - column + stripe.folds.count(fold => fold > column)
  }
}

// A stripe still covers a column, with the same folds there, and as much cloth past it.
pub spec fn stays_past(after: Stripe, before: Stripe, column: Int, side: Side) -> Bool {
  after.left <= column <= after.right
    and slack(after, column, column) == slack(before, column, column)
    and cloth_past(after, column, side) == cloth_past(before, column, side)
}

pub proof fn cloth_splits_at(stripe: Stripe, column: Int) {
  claim cloth(stripe)
    == cloth_past(stripe, column, :left)
      + 1
      + slack(stripe, column, column)
      + cloth_past(stripe, column, :right)
      + stripe.wraps.ada.abs()
      + stripe.wraps.otto.abs()
}

// A roll pulls on a stripe if it goes the way that the wraps were wound, or if there are none and
// it goes out past the edge.
pub spec fn pulls(stripe: Stripe, who: Who, from: Int, toward: Side) -> Bool {
  wraps = stripe.wraps.get(who)
  if wraps == 0 { from == stripe.edge(toward) } else { along(toward, wraps) > 0 }
}

// A pull takes a square for the wrap, and another if it drags the edge along.
pub spec fn squares_pulled(stripe: Stripe, from: Int, toward: Side) -> Int {
  if from == stripe.edge(toward) { 2 } else { 1 }
}

// All of it is in wraps, but for one square to lie under.
pub spec fn is_wound_up(stripe: Stripe) -> Bool {
  stripe.left == stripe.right and stripe.folds.size == 0
}

// What's left of some wraps once `count` have come off. They never wind back on the other way.
pub spec fn unwound(wraps: Int, count: Int) -> Int {
  if wraps > 0 { max(wraps - count, 0) } else { min(wraps + count, 0) }
}

// A stripe has one more fold in this column, and lies as it did everywhere else.
pub spec fn gains_fold(after: Stripe, before: Stripe, column: Int) -> Bool {
  after.left == before.left
    and after.right == before.right
    and is_permutation(after.folds, before.folds + [column])
}

pub fn Stripe.total(self) -> Int {
  claim result == cloth(self)

  @right - @left + 1 + @folds.size + @wraps_on(:ada) + @wraps_on(:otto)
}

pub fn Stripe.covers(self, column: Int) -> Bool { @left <= column <= @right }

pub fn Stripe.edge(self, side: Side) -> Int {
  if side == :left { @left } else { @right }
}

pub fn Stripe.wraps_on(self, who: Who) -> Int { @wraps.get(who).abs() }

// The way to roll to pay out a sleeper's wraps, or none if there are none. The rules, the editor,
// the picture and its description all go by this, so they agree.
pub fn Stripe.unwinding(self, who: Who) -> Side? {
  claim if result is some(side) { along(side, @wraps.get(who)) < 0 } else { @wraps.get(who) == 0 }

  wraps = @wraps.get(who)
  if wraps == 0 { return none }
  if wraps > 0 { :left } else { :right }
}

pub fn Stripe.folds_at(self, column: Int) -> Int { @folds.count(fold => fold == column) }

// A sleeper grips a stripe by being wrapped in it, or by lying under one of its edges.
pub fn Stripe.is_gripped(self, who: Who, column: Int) -> Bool {
  @wraps.get(who) != 0 or column == @left or column == @right
}

pub type Spooling = winds | pays_out | slips

// What it does to this stripe if a sleeper rolls out of the column `from`.
pub fn Stripe.spooling(self, who: Who, from: Int, toward: Side) -> Spooling {
  match @unwinding(who) {
    some(side) => if toward == side { :pays_out } else { :winds }
    none => if from == @edge(toward) { :winds } else { :slips }
  }
}

// Whether there's too little slack to wind, when the cloth is held at `held_at`. A wrap takes one
// square, and a sleeper who drags the edge along takes another to lie under.
pub fn Stripe.is_taut(self, who: Who, from: Int, toward: Side, held_at: Int) -> Bool {
  claim result
    == (pulls(self, who, from, toward)
      and slack(self, from + along(toward, 1), held_at) < squares_pulled(self, from, toward))

  if @spooling(who, from, toward) != :winds { return false }
  needed = if from == @edge(toward) { 2 } else { 1 }
  @folds.count(fold => is_between(fold, from + toward.step, held_at)) < needed
}

// Winds a wrap on to a sleeper who rolls out of `from`, with cloth from behind them. One who has
// wound it all up already just carries it along. The caller deals with a taut stripe first.
pub fn Stripe.wind(edit self, who: Who, from: Int, toward: Side) {
  spec before = old self
  spec landing = from + along(toward, 1)
  spec is_pulled = pulls(before, who, from, toward) and before.left <= from <= before.right
  claim cloth(self) == cloth(old self)
  claim 0 <= @wraps.get(who).abs() - (old @wraps).get(who).abs() <= 1
  claim @wraps.get(who.partner()) == (old @wraps).get(who.partner())
  claim if not pulls(before, who, from, toward) { identical(self, before) }

  // A pull winds exactly one wrap, unless there's no cloth left to wind.
  claim if is_pulled {
    @wraps.get(who)
      == before.wraps.get(who) + along(toward, if is_wound_up(before) { 0 } else { 1 })
  }

  // The edge ahead moves only if it's dragged, and the sleeper stays under the stripe.
  claim if is_pulled {
    @edge(toward) == (if from == before.edge(toward) { landing } else { before.edge(toward) })
      and @left <= landing <= @right
  }

  // The folds behind are used up first, starting with the nearest. Since no cloth is lost, the far
  // edge makes up the rest.
  claim if is_pulled {
    every column: Int {
      if along(toward, column - landing) <= 0 {
        slack(self, landing, column)
          == max(slack(before, landing, column) - squares_pulled(before, from, toward), 0)
      } else {
        slack(self, landing + along(toward, 1), column)
          == slack(before, landing + along(toward, 1), column)
      }
    }
  }

  // No cloth moves ahead of the sleeper, or behind them past the slack that they need.
  claim if is_pulled {
    every column: Int {
      side = if along(toward, column - landing) > 0 { toward } else { toward.opposite() }
      nearer = slack(before, landing, column + along(toward, 1))
      is_slack = side == toward or nearer >= squares_pulled(before, from, toward)
      if is_slack and column != landing and before.left <= column <= before.right {
        stays_past(self, before, column, side)
      }
    }
  }

  if @spooling(who, from, toward) != :winds { return }
  to = from + toward.step
  if from == @edge(toward) { @drag_edge(toward) }
  if @draw_in(to, toward.opposite()) { @wraps.add(who, toward.step) }
}

fn Stripe.drag_edge(edit self, side: Side) {
  claim cloth(self) == cloth(old self) and @wraps == old @wraps

  @lengthen(side)
  _ = @draw_in(@edge(side), side.opposite())
}

// Takes a square from one side of `column`: the nearest fold, or else the far edge. Returns false
// if there's no cloth left on that side.
fn Stripe.draw_in(edit self, column: Int, side: Side) -> Bool {
  if @nearest_fold(column, side) is some(index) {
    _ = @folds.remove(index)
  } else if side == :left and @left < min(column, @right) {
    @left += 1
  } else if side == :right and @right > max(column, @left) {
    @right -= 1
  } else {
    return false
  }

  true
}

fn Stripe.nearest_fold(self, column: Int, side: Side) -> Int? {
  match side {
    :left => @folds.find_last_where(fold => fold <= column)
    :right => @folds.find_where(fold => fold >= column)
  }
}

// Takes a wrap off a sleeper, if they have one. It lengthens the stripe on the side `toward`,
// unless something's in the way, in which case it rucks up at `fold_at`.
pub fn Stripe.pay_out(edit self, who: Who, toward: Side, fold_at: Int?) {
  claim cloth(self) == cloth(old self)
  claim @wraps.get(who).abs() == max((old @wraps).get(who).abs() - 1, 0)
  claim @wraps.get(who.partner()) == (old @wraps).get(who.partner())
  claim @wraps.get(who) == unwound((old @wraps).get(who), 1)
  claim if (old @wraps).get(who) == 0 {
    identical(self, old self)
  } else if fold_at is some(column) {
    gains_fold(self, old self, column.clamp(@left, @right))
  } else {
    @folds == old @folds and @edge(toward) == (old self).edge(toward) + along(toward, 1)
  }

  unwinding = @unwinding(who) else return
  @wraps.add(who, unwinding.step)
  if fold_at is some(column) {
    @folds.push(column.clamp(@left, @right))
    @folds.sort()
  } else {
    @lengthen(toward)
  }
}

fn Stripe.lengthen(edit self, side: Side) {
  if side == :left { @left -= 1 } else { @right += 1 }
}

fn is_between(column: Int, one_end: Int, other_end: Int) -> Bool {
  min(one_end, other_end) <= column <= max(one_end, other_end)
}
