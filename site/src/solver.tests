import ./diagram

test "it finds the shortest way" {
  (bed, start) = diagram.parse("""
    .  A  _  _  O  .
    .  <1 #  #  .  .
    .  <1 #  #  .  .
    .  <1 #  #  .  .
    """)
  expect shortest_solution(bed, start) is some([Roll { who: :ada, toward: :right }])
}

test "it finds no way if the blanket can't span the toddler" {
  (bed, start) = diagram.parse("""
    .  A  T  T  O  _  .
    .  #  #  #  .  .  .
    .  #  #  #  .  .  .
    .  #  #  #  .  .  .
    """)
  expect shortest_solution(bed, start) is none
}
