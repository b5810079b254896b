// Where everyone and everything lies at one moment of the night.
import ./bed { Bed, Pair, Row, Side, Who }
import ./laws
import ./stripe { Stripe, cloth }

pub const toddler_length = 2

pub data Position {
  columns: Pair,
  // One for each row, from the chest down.
  stripes: [Stripe; 3],
  // The leftmost column of the toddler, who lies sideways between the sleepers.
  toddler: Int? = none,
}

// Each stripe has as much cloth in one position as it has in the other.
pub spec fn has_same_cloth(a: Position, b: Position) -> Bool {
  every row in 0..3 { cloth(a.stripes[row]) == cloth(b.stripes[row]) }
}

pub fn Position.column(self, who: Who) -> Int { @columns.get(who) }

pub fn Position.stripe(self, row: Row) -> read Stripe { @stripes[Int(row)] }

pub fn Position.most_wraps(self, who: Who) -> Int {
  max(@stripes[0].wraps_on(who), max(@stripes[1].wraps_on(who), @stripes[2].wraps_on(who)))
}

// Whether a stripe has strain lines. It does if either sleeper's next roll would pull it taut
// against the other's grip, whatever the cat would say to that roll.
pub fn Position.is_strained(self, bed: Bed, row: Row) -> Bool {
  spec held = @stripes[Int(row)]
  claim result
    == (@status(bed) == :restless and any who: Who {
      partner_at = @columns.get(who.partner())
      laws.grips(held, who.partner(), partner_at)
        and any toward: Side { laws.yanks(held, who, @columns.get(who), toward, partner_at) }
    })

  if @status(bed) != :restless { return false }
  stripe = @stripe(row)
  Who.all.any(who => {
    (from, partner_at) = (@column(who), @column(who.partner()))
    away: Side = if from < partner_at { :left } else { :right }
    from != partner_at
      and stripe.is_gripped(who.partner(), partner_at)
      and stripe.is_taut(who, from, away, partner_at)
  })
}

// A wrap keeps a chest or knees warm, but toes poke out of the end of it.
pub fn Position.is_warm(self, who: Who, row: Row) -> Bool {
  pokes_out = row == :toes and @stripe(row).wraps_on(who) > 0
  @stripe(row).covers(@column(who)) and not pokes_out
}

pub fn Position.is_snug(self, who: Who) -> Bool {
  @is_warm(who, :chest) and @is_warm(who, :knees) and @is_warm(who, :toes)
}

pub fn Position.has_fallen(self, bed: Bed, who: Who) -> Bool {
  not bed.has_mattress_at(@column(who))
}

pub type Status = restless | on_the_floor | asleep

pub fn Position.status(self, bed: Bed) -> Status {
  // The night is won exactly when both are on the mattress, under every stripe, with no toes out.
  claim (result == :asleep) == every who: Who {
    bed.has_mattress_at(@columns.get(who))
      and @stripes[2].wraps.get(who) == 0
      and every row in 0..3 {
        @stripes[row].left <= @columns.get(who) <= @stripes[row].right
      }
  }

  claim (result == :on_the_floor) == any who: Who {
    column = @columns.get(who)
    column < 0 or column >= bed.width or bed.gap == column
  }

  if @has_fallen(bed, :ada) or @has_fallen(bed, :otto) { return :on_the_floor }
  if @is_snug(:ada) and @is_snug(:otto) { :asleep } else { :restless }
}
