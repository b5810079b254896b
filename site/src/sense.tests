import ./diagram

const family = """
  .  A  T  T  _  O  _  .
  #  <1 #  #  #c #  .  .
  .  #  #  #  #  >1 #  #
  .  .  .  #  #  .  .  .
  """

fn is_sensible_at(ada: Int, otto: Int, toddler: Int?) -> Bool {
  (bed, position) = diagram.parse(family)
  is_sensible(bed, Position { ..position, columns: Pair { ada, otto }, toddler })
}

test "a sleeper may be on the floor, and the toddler may lie along the pillows above the cat" {
  expect is_sensible_at(0, 4, toddler: 1) and is_sensible_at(0, 4, toddler: 2)
  expect is_sensible_at(-1, 6, toddler: none)
}

test "nobody shares a square, or lies out of order" {
  expect not is_sensible_at(2, 2, toddler: none) and not is_sensible_at(2, 1, toddler: none)
  expect not is_sensible_at(0, 4, toddler: each(0, 3, 5))
  expect not is_sensible_at(3, 4, toddler: none) and not is_sensible_at(0, 3, toddler: none)
}

test "a wrapped sleeper is under their stripe" {
  expect is_sensible_at(4, 6, toddler: none) and not is_sensible_at(5, 6, toddler: none)
}

test "a stripe goes no further than the floor" {
  (bed, position) = diagram.parse(family)
  expect not is_sensible(Bed { ..bed, width: bed.width - 1 }, position)
}
