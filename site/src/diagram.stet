// Reads a bed and a position from a picture in text, which is how the nights are written.
//
//     .  A  _  _  O* _  .
//     .  <2 #  #c .  .  .
//     .  <2 #  ## .  .  .
//     #  <1 #  #  .  .  .
//
// The first and last columns are the floor. The top line has Ada (A) and Otto (O), with a star for
// cold feet, and the toddler (T T), the gap (|), the spring (@) and bare mattress (_).
//
// The other lines are the stripes. Each # is a layer of cloth, and c is the cat. A sleeper's square
// may have <2 or >2, which is a layer and two wraps that were wound by rolling left or right.
import ./bed { Bed, Pair, Row, Square, Who }
import ./position { Position }
import ./stripe { Stripe }

// Diagrams are only written in the source, so this panics at one that's wrong.
pub fn parse(diagram: Str) -> (Bed, Position) {
  lines = diagram.lines().map(line => line.words().list())
  [top, chest, knees, toes] = lines else panic("a diagram has four lines")
  if lines.any(cells => cells.size != top.size) { panic("a diagram's lines differ in length") }

  columns = Pair {
    ada: column_of(top, "A") else panic("Ada is missing"),
    otto: column_of(top, "O") else panic("Otto is missing"),
  }

  bed = Bed {
    width: top.size - 2,
    cat: Row.all.filter_map(row => cat_in(lines[Int(row) + 1], row)).first(),
    cold_feet: Who.all.first_where(who => column_of(top, "*") == columns.get(who)),
    gap: column_of(top, "|"),
    spring: column_of(top, "@"),
  }

  stripes = [
    parse_stripe(chest, columns),
    parse_stripe(knees, columns),
    parse_stripe(toes, columns),
  ]
  (bed, Position { columns, stripes, toddler: column_of(top, "T") })
}

fn column_of(cells: [Str], mark: Str) -> Int? {
  cells.find_where(cell => cell.contains(mark)).map(index => index - 1)
}

fn cat_in(cells: [Str], row: Row) -> Square? { Square { column: try column_of(cells, "c"), row } }

fn parse_stripe(cells: [Str], sleepers: Pair) -> Stripe {
  var flat = List<Int>(), folds = List<Int>()
  for index, cell in cells {
    layers = cell.bytes.count(mark => mark is '#' | '<' | '>')
    if layers > 0 { flat.push(index - 1) }
    for _ in 1..layers { folds.push(index - 1) }
  }

  left = flat.first() else panic("a stripe has no cloth")
  right = left + flat.size - 1
  if flat.last() != right { panic("a stripe has a hole in it") }
  wraps = Pair { ada: wraps_in(cells[sleepers.ada + 1]), otto: wraps_in(cells[sleepers.otto + 1]) }
  Stripe.laid(left, right, folds, wraps) else panic("a stripe is in pieces")
}

fn wraps_in(cell: Str) -> Int {
  match cell.bytes {
    ['<', digit, ..] => -Int(digit - '0')
    ['>', digit, ..] => Int(digit - '0')
    else => 0
  }
}
