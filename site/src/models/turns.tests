// A slow model of a turn, written from the rules in README.md. It has no edges or lists of folds,
// and just counts the layers of cloth on each square. Keep it apart from the code that it checks.
import ../bed { Bed, Pair, Who }
import ../position { Position }
import ../turn { Roll }

// The first layers and the last are on the floor.
data Cloth { layers: List<Int>, wraps: Pair }

pub type Model { bed: Bed, sleepers: Pair, toddler: Int?, stripes: List<Cloth> }

data CatObjects {}

pub fn Model.new(bed: Bed, position: Position) -> Model {
  stripes = position.stripes.map(stripe => {
    var layers = List.filled(bed.width + 2, 0)
    for column in stripe.left..=stripe.right { layers[column + 1] = 1 }
    for column in stripe.folds { layers[column + 1] += 1 }
    Cloth { layers, wraps: stripe.wraps }
  })

  Model { bed, sleepers: position.columns, toddler: position.toddler, stripes }
}

// Returns none if the cat objects.
pub fn Model.after(self, roll: Roll) -> Model? {
  var next = copy self
  next.play(roll.who, if roll.toward == :left { -1 } else { 1 }) catch CatObjects(_) { return none }
  next
}

fn Model.play(edit self, who: Who, way: Int) {
  @roll(who, way)
  if not @has_a_fall() and @bed.spring == @sleepers.get(who) {
    @shove_ahead_of(who, way)
    @knock(who, way, 1)
  }

  if not @has_a_fall() and @sleepers.ada + 1 == @sleepers.otto {
    if @bed.cold_feet == :ada { @knock(:otto, 1, 2) }
    if @bed.cold_feet == :otto { @knock(:ada, -1, 2) }
  }
}

fn Model.has_a_fall(self) -> Bool {
  [@sleepers.ada, @sleepers.otto].any(at => at == -1 or at == @bed.width or @bed.gap == at)
}

fn Model.roll(edit self, who: Who, way: Int) {
  partner = who.partner()
  (from, partner_at) = (@sleepers.get(who), @sleepers.get(partner))
  is_taut = @stripes.any(cloth => {
    cloth.is_gripped(partner, partner_at) and cloth.runs_short(who, from, way, partner_at)
  })

  if is_taut and (partner_at - from) * way < 0 {
    thicknesses = @stripes.map(cloth => cloth.wraps.get(partner).abs())
    @knock(partner, -way, max(thicknesses.sorted()[2], 1))
  }

  @shove_ahead_of(who, way)
  @step(who, way)
  for row in 0..3 {
    if @pin(row) is some(cat) and (cat - from) * way < 0 {
      if @stripes[row].runs_short(who, from, way, cat + way) { fail CatObjects {} }
    }

    if @stripes[row].is_pulled(who, from, way) {
      @stripes[row].wind(who, from + way, way)
    } else {
      @shed(who, row, way)
    }
  }
}

fn Model.shove_ahead_of(edit self, who: Who, way: Int) {
  var ahead = @sleepers.get(who) + way
  if @toddler is some(left) and (ahead == left or ahead == left + 1) {
    @toddler = left + way
    ahead += 2 * way
  }

  if @sleepers.get(who.partner()) == ahead { @knock(who.partner(), way, 1) }
}

fn Model.knock(edit self, who: Who, way: Int, squares: Int) {
  for _ in 0..squares { @tumble(who, way) }
  if @bed.spring == @sleepers.get(who) { @tumble(who, way) }
}

fn Model.tumble(edit self, who: Who, way: Int) {
  @step(who, way)
  for row in 0..3 { @shed(who, row, way) }
}

fn Model.step(edit self, who: Who, way: Int) {
  to = @sleepers.get(who) + way
  if @bed.cat?.column == to { fail CatObjects {} }
  if -1 <= to <= @bed.width { @sleepers.add(who, way) }
}

// The cat's column, if she's lying on this stripe.
fn Model.pin(self, row: Int) -> Int? {
  cat = try @bed.cat
  if Int(cat.row) == row and @stripes[row].depth(cat.column) > 0 { cat.column } else { none }
}

fn Model.shed(edit self, who: Who, row: Int, way: Int) {
  (at, partner_at) = (@sleepers.get(who), @sleepers.get(who.partner()))
  is_pinned = @pin(row) is some(cat) and (cat - at) * way > 0
  edit cloth = @stripes[row]
  wraps = cloth.wraps.get(who)
  if wraps == 0 { return }
  cloth.wraps.add(who, -wraps / wraps.abs())

  var column = at
  is_gripped = cloth.is_gripped(who.partner(), partner_at) and (partner_at - at) * way > 0
  if not is_pinned and not is_gripped {
    while cloth.depth(column) > 0 and 0 <= column < @bed.width { column += way }
  }

  cloth.layers[column + 1] += 1
}

fn Cloth.depth(self, column: Int) -> Int { @layers.get(column + 1) else 0 }

fn Cloth.ends_at(self, column: Int, way: Int) -> Bool {
  @depth(column) > 0 and @depth(column + way) == 0
}

fn Cloth.is_gripped(self, who: Who, at: Int) -> Bool {
  @wraps.get(who) != 0 or @ends_at(at, -1) or @ends_at(at, 1)
}

fn Cloth.is_pulled(self, who: Who, from: Int, way: Int) -> Bool {
  @wraps.get(who) * way > 0 or (@wraps.get(who) == 0 and @ends_at(from, way))
}

// Whether a pull needs more folds than there are from where it lands back to `last`.
fn Cloth.runs_short(self, who: Who, from: Int, way: Int, last: Int) -> Bool {
  to = from + way
  folds = @layers[min(to, last) + 1..max(to, last) + 2].sum(depth => max(depth - 1, 0))
  @is_pulled(who, from, way) and folds < (if @depth(to) == 0 { 2 } else { 1 })
}

fn Cloth.wind(edit self, who: Who, to: Int, way: Int) {
  if @depth(to) == 0 {
    @layers[to + 1] = 1
    expect @take_from_behind(to, way)
  }

  if @take_from_behind(to, way) { @wraps.add(who, way) }
}

fn Cloth.take_from_behind(edit self, at: Int, way: Int) -> Bool {
  var column = at
  while @depth(column) == 1 and not @ends_at(column, -way) { column -= way }
  if column == at and @depth(column) == 1 { return false }
  @layers[column + 1] -= 1
  true
}
