import ./art/frame { frames_of }
import ./calendar { nights }
import ./diagram
import ./helpers { every_turn }

test "the picture's description has everything in it" {
  (bed, position) = diagram.parse("""
    .  A  T  T  |  O* @  .
    .  <2 #  #c .  .  .  .
    .  .  .  ## #  >1 .  .
    #  #  .  .  .  .  .  .
    """)
  expect of_picture(bed, position)
    == "A bed 6 squares wide. Ada is at 1. Otto is at 5."
      + " The chest stripe covers 1 to 3, with 2 wraps on Ada, paid out by rolling right."
      + " The knees stripe covers 3 to 5, with a fold at 3,"
      + " with 1 wrap on Otto, paid out by rolling left."
      + " The toes stripe covers 0 to 1. The cat is at 3, by the chest. Otto has icy feet."
      + " Pip is at 2 and 3. The gap is at 4. The spring is at 6."
  expect of_warmth(position, :ada) == "cold knees"
  expect of_warmth(position, :otto) == "cold chest and toes"
}

test "in every turn of every night, a partner is named and drawn thrown exactly if they're moved" {
  set_time_limit(120s)
  night = nights[each(0..nights.size)]
  for (roll, turn) in every_turn(night) {
    partner = roll.who.partner()
    stages = frames_of(turn)
    knocks = stages.filter(stage => stage.squares_moved(partner) != 0)
    expect stages.filter(stage => stage.is_thrown(partner)) == knocks

    // There's a sentence for each knock, and one for a fall.
    mentions = of_turn(night.bed, turn).words().list().count(word => word == partner.title)
    expect mentions == knocks.size + (if turn.end.has_fallen(night.bed, partner) { 1 } else { 0 })
  }
}
