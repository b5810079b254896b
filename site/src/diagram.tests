test "a diagram gives the bed, the sleepers and each stripe" {
  (bed, position) = parse("""
    .  A  T  T  |  O* @  .
    .  <2 #  #c .  .  .  .
    .  .  .  ## #  >1 #  ###
    #  #  .  .  .  .  .  .
    """)
  cat = Square { column: 2, row: :chest }
  expect bed == Bed { width: 6, cat, cold_feet: :otto, gap: 3, spring: 5 }
  expect position.columns == Pair { ada: 0, otto: 4 } and position.toddler == 1
  expect Stripe.laid(0, 2, [], Pair { ada: -2 }) == position.stripe(:chest)
  expect Stripe.laid(2, 6, [2, 6, 6], Pair { otto: 1 }) == position.stripe(:knees)
  expect Stripe.laid(-1, 0, [], Pair {}) == position.stripe(:toes)
}
