import ./diagram

fn play_from(picture: Str, who: Who, toward: Side) -> Turn? {
  (bed, position) = diagram.parse(picture)
  play(bed, position, Roll { who, toward })
}

fn expect_turn(before: Str, who: Who, toward: Side, stunts: [Stunt], after: Str) {
  turn = play_from(before, who, toward) else panic("the cat objected")
  expect turn.end == diagram.parse(after).1
  expect turn.beats.map(beat => beat.stunt) == stunts
}

test "a sleeper who isn't gripping has the blanket pulled off them" {
  before = """
    .  _  A  _  O  _  .
    .  .  #  #  #  #  .
    .  .  #  #  #  #  .
    .  .  #  #  #  #  .
    """
  after = """
    .  A  _  _  O  _  .
    .  <1 #  #  .  .  .
    .  <1 #  #  .  .  .
    .  <1 #  #  .  .  .
    """
  expect_turn(before, :ada, :left, [:winds], after)
}

test "each stripe winds, pays out or stays by itself" {
  before = """
    .  _  A  _  _  O  .
    .  .  #  #  #  .  .
    .  #  #  #  .  .  .
    .  .  >1 #  .  .  .
    """
  after = """
    .  A  _  _  _  O  .
    .  <1 #  .  .  .  .
    .  #  #  #  .  .  .
    .  #  #  #  .  .  .
    """
  expect_turn(before, :ada, :left, [:winds], after)
}

test "taut cloth spins the other sleeper a square for each wrap" {
  before = """
    .  _  A  _  O  _  _  .
    .  .  #  #  >2 .  .  .
    .  .  #  #  >2 .  .  .
    .  .  #  #  >2 .  .  .
    """
  after = """
    .  A  _  _  _  _  O  .
    .  <1 #  #  #  .  .  .
    .  <1 #  #  #  .  .  .
    .  <1 #  #  #  .  .  .
    """
  expect_turn(before, :ada, :left, [:is_spun], after)
}

test "a sleeper who only has the edge is spun one square" {
  before = """
    .  _  A  _  O  _  .
    .  .  #  #  #  .  .
    .  .  #  #  #  .  .
    .  .  #  #  #  .  .
    """
  after = """
    .  A  _  _  _  O  .
    .  .  .  .  #  >1 .
    .  .  .  .  #  >1 .
    .  .  .  .  #  >1 .
    """
  expect_turn(before, :otto, :right, [:is_spun], after)
}

test "a spin can end on the floor, in a heap" {
  before = """
    .  _  A  O  .
    .  .  #  >3 .
    .  .  #  >3 .
    .  .  #  >3 .
    """
  after = """
    .  A  _  _  O
    .  <1 #  #  #
    .  <1 #  #  #
    .  <1 #  #  #
    """
  expect_turn(before, :ada, :left, [:is_spun], after)
}

test "paying out against a partner's grip makes slack" {
  before = """
    .  A  _  _  O  .
    .  <2 #  #  #  .
    .  <2 #  #  #  .
    .  <2 #  #  #  .
    """
  after = """
    .  _  A  _  O  .
    .  #  <1# #  #  .
    .  #  <1# #  #  .
    .  #  <1# #  #  .
    """
  expect_turn(before, :ada, :right, [:pays_out], after)
}

test "slack is used up before anyone is spun" {
  before = """
    .  _  A  _  O  .
    .  .  #  ### #  .
    .  .  #  ### #  .
    .  .  #  ### #  .
    """
  after = """
    .  A  _  _  O  .
    .  <1 #  #  #  .
    .  <1 #  #  #  .
    .  <1 #  #  #  .
    """
  expect_turn(before, :ada, :left, [:winds], after)
}

test "cloth that's paid out past the bed heaps up on the floor" {
  before = """
    .  A  _  O  .
    #  #  #  >1 .
    #  #  #  >1 .
    #  #  #  >1 .
    """
  after = """
    .  A  O  _  .
    ## #  #  #  .
    ## #  #  #  .
    ## #  #  #  .
    """
  expect_turn(before, :otto, :left, [:pays_out], after)
}

test "a shove knocks off a wrap" {
  before = """
    .  A  O  _  .
    .  .  >2 .  .
    .  .  >2 .  .
    .  .  >2 .  .
    """
  after = """
    .  _  A  O  .
    .  .  #  >1 .
    .  .  #  >1 .
    .  .  #  >1 .
    """
  expect_turn(before, :ada, :right, [:is_shoved], after)
}

test "the cat stops cloth that's paid out" {
  before = """
    .  A  _  _  _  O  .
    .  <1 #  #c .  .  .
    .  <1 #  #  .  .  .
    .  <1 #  #  .  .  .
    """
  after = """
    .  _  A  _  _  O  .
    .  #  ## #c .  .  .
    .  #  #  #  #  .  .
    .  #  #  #  #  .  .
    """
  expect_turn(before, :ada, :right, [:pays_out], after)
}

test "cold feet send the partner two squares away" {
  before = """
    .  A* _  O  _  _  .
    .  .  .  >3 .  .  .
    .  .  .  >3 .  .  .
    .  .  .  >3 .  .  .
    """
  after = """
    .  _  A* _  _  O  .
    .  .  .  #  #  >1 .
    .  .  .  #  #  >1 .
    .  .  .  #  #  >1 .
    """
  expect_turn(before, :ada, :right, [:rolls, :recoils], after)
}

test "a sleeper who rolls up to cold feet recoils too" {
  before = """
    .  A* _  O  _  .
    #  .  .  .  .  .
    #  .  .  .  .  .
    #  .  .  .  .  .
    """
  after = """
    .  A* _  _  O  .
    #  .  .  .  .  .
    #  .  .  .  .  .
    #  .  .  .  .  .
    """
  expect_turn(before, :otto, :left, [:rolls, :recoils], after)
}

test "a recoil clears the gap" {
  before = """
    .  A* _  O  |  _  .
    #  .  .  .  .  .  .
    #  .  .  .  .  .  .
    #  .  .  .  .  .  .
    """
  after = """
    .  _  A* _  |  O  .
    #  .  .  .  .  .  .
    #  .  .  .  .  .  .
    #  .  .  .  .  .  .
    """
  expect_turn(before, :ada, :right, [:rolls, :recoils], after)
}

test "the toddler is nudged along" {
  before = """
    .  A  T  T  _  O  .
    #  .  .  .  .  .  .
    #  .  .  .  .  .  .
    #  .  .  .  .  .  .
    """
  after = """
    .  _  A  T  T  O  .
    #  .  .  .  .  .  .
    #  .  .  .  .  .  .
    #  .  .  .  .  .  .
    """
  expect_turn(before, :ada, :right, [:rolls], after)
}

test "the toddler passes on a shove" {
  before = """
    .  _  A  T  T  O  .
    #  .  .  .  .  .  .
    #  .  .  .  .  .  .
    #  .  .  .  .  .  .
    """
  after = """
    .  A  T  T  O  _  .
    #  .  .  .  .  .  .
    #  .  .  .  .  .  .
    #  .  .  .  .  .  .
    """
  expect_turn(before, :otto, :left, [:is_shoved], after)
}

test "the spring throws a sleeper into their partner" {
  before = """
    .  A  @  O  _  .
    #  .  .  .  .  .
    #  .  .  .  .  .
    #  .  .  .  .  .
    """
  after = """
    .  _  @  A  O  .
    #  .  .  .  .  .
    #  .  .  .  .  .
    #  .  .  .  .  .
    """
  expect_turn(before, :ada, :right, [:rolls, :bounces], after)
}

test "a sleeper who's shoved on to the spring goes past it" {
  before = """
    .  A  O  @  _  .
    #  .  .  .  .  .
    #  .  .  .  .  .
    #  .  .  .  .  .
    """
  after = """
    .  _  A  @  O  .
    #  .  .  .  .  .
    #  .  .  .  .  .
    #  .  .  .  .  .
    """
  expect_turn(before, :ada, :right, [:is_shoved], after)
}

test "nobody rolls on to the cat" {
  before = """
    .  A  _  O  .
    #  .  c  .  .
    #  .  .  .  .
    #  .  .  .  .
    """
  expect play_from(before, :ada, :right) is none
}

test "nobody pulls cloth from under the cat" {
  before = """
    .  _  A  _  _  O  .
    .  .  #  #c #  .  .
    .  .  #  #  #  .  .
    .  .  #  #  #  .  .
    """
  expect play_from(before, :ada, :left) is none
}

test "folds that the cat is lying on aren't slack" {
  before = """
    .  _  A  _    _  O  .
    .  .  #  ###c #  .  .
    .  .  #  #    #  .  .
    .  .  #  #    #  .  .
    """
  expect play_from(before, :ada, :left) is none
}

test "nobody is spun across the cat" {
  before = """
    .  _  A  O  _  _  .
    .  .  #  >2 c  .  .
    .  .  #  >2 .  .  .
    .  .  #  >2 .  .  .
    """
  expect play_from(before, :ada, :left) is none
}

test "spinning a partner doesn't free the cloth under a cat beyond them" {
  before = """
    .  _  A  O  _  _  .
    .  .  #  >1 #  #c .
    .  .  #  >1 #  #  .
    .  .  #  >1 #  #  .
    """
  expect play_from(before, :ada, :left) is none
}

test "a sleeper who rolls into the gap falls down it" {
  (bed, position) = diagram.parse("""
    .  A  |  O  .
    #  .  .  .  .
    #  .  .  .  .
    #  .  .  .  .
    """)
  turn = play(bed, position, Roll { who: :ada, toward: :right }) else panic("there's no cat")
  expect turn.end.status(bed) == :on_the_floor
}

test "a bounce doesn't push the toddler off after a parent" {
  before = """
    .  A  T  @T O  _  .
    #  .  .  .  .  .  .
    #  .  .  .  .  .  .
    #  .  .  .  .  .  .
    """
  after = """
    A  T  T  @O _  _  .
    #  .  .  .  .  .  .
    #  .  .  .  .  .  .
    #  .  .  .  .  .  .
    """
  expect_turn(before, :otto, :left, [:is_shoved], after)
}

test "nobody recoils from the cold feet of a partner who has fallen" {
  before = """
    .  _  _  A  O* .
    #  .  .  .  .  .
    #  .  .  .  .  .
    #  .  .  .  .  .
    """
  after = """
    .  _  _  _  A  O*
    #  .  .  .  .  .
    #  .  .  .  .  .
    #  .  .  .  .  .
    """
  expect_turn(before, :ada, :right, [:is_shoved], after)
}

test "nobody recoils out of the gap" {
  before = """
    .  _  A  |  O* .
    #  .  .  .  .  .
    #  .  .  .  .  .
    #  .  .  .  .  .
    """
  after = """
    .  _  _  |A O* .
    #  .  .  .  .  .
    #  .  .  .  .  .
    #  .  .  .  .  .
    """
  expect_turn(before, :ada, :right, [:rolls], after)
}

test "a fall in a bounce cancels the recoil" {
  before = """
    .  A  @  O* .
    #  .  .  .  .
    #  .  .  .  .
    #  .  .  .  .
    """
  after = """
    .  _  @  A  O*
    #  .  .  .  .
    #  .  .  .  .
    #  .  .  .  .
    """
  expect_turn(before, :ada, :right, [:rolls, :bounces], after)
}

test "a partner who's spun on to the spring goes past it, even as the roller falls" {
  before = """
    .  A  O  @  _  .
    .  #  #  .  .  .
    .  #  #  .  .  .
    .  #  #  .  .  .
    """
  after = """
    A  _  _  @  O  .
    <1 .  .  .  .  .
    <1 .  .  .  .  .
    <1 .  .  .  .  .
    """
  expect_turn(before, :ada, :left, [:is_spun], after)
}

test "carrying a blanket that's all wound up isn't called winding" {
  before = """
    .  A  _  O  .
    .  >3 .  .  .
    .  >3 .  .  .
    .  >3 .  .  .
    """
  expect play_from(before, :ada, :right)?.beats is some([Beat { stunt: :rolls, .. }])
}
