import ./diagram

test "the picture's description has everything in it" {
  (bed, position) = diagram.parse("""
    .  A  T  T  |  O* @  .
    .  <2 #  #c .  .  .  .
    .  .  .  ## #  >1 .  .
    #  #  .  .  .  .  .  .
    """)
  expect of_picture(bed, position)
    == "A bed 6 squares wide. Ada is at 1. Otto is at 5."
      + " The chest stripe covers 1 to 3, with 2 wraps on Ada."
      + " The knees stripe covers 3 to 5, with a fold at 3, with 1 wrap on Otto."
      + " The toes stripe covers 0 to 1. The cat is at 3, by the chest. Otto has icy feet."
      + " Pip is at 2 and 3. The gap is at 4. The spring is at 6."
  expect of_warmth(position, :ada) == "cold knees"
  expect of_warmth(position, :otto) == "cold chest and toes"
}
