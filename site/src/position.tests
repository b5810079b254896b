import ./diagram

fn status_of(picture: Str) -> Status {
  (bed, position) = diagram.parse(picture)
  position.status(bed)
}

test "a wrapped chest is warm enough to sleep" {
  expect :asleep == status_of("""
    .  A  O  .
    .  <1 #  .
    .  #  #  .
    .  #  #  .
    """)
}

test "toes poke out of a wrap" {
  expect :restless == status_of("""
    .  A  O  .
    .  #  #  .
    .  #  #  .
    .  #  >1 .
    """)
}

test "one bare square keeps them awake" {
  expect :restless == status_of("""
    .  A  O  .
    .  #  #  .
    #  #  .  .
    .  #  #  .
    """)
}

test "being covered on the floor doesn't count" {
  expect :on_the_floor == status_of("""
    A  _  O  .
    #  #  #  .
    #  #  #  .
    #  #  #  .
    """)
}
