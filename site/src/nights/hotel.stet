// The hotel bed has a gap, which can only be crossed in the air.
import ../night { Night }

pub const nights: List<Night> = [
  Night(
    title: "A double room",
    note: "It's two singles, nearly pushed together. The blanket can bridge the gap. People can't.",
    picture: """
      .  _  A  _  |  O  _  _  .
      .  .  <2 ## .  .  .  .  .
      .  .  <2 ## .  .  .  .  .
      .  .  <2 ## .  .  .  .  .
      """,
    solution: "A> A< A> O> O<",
    ada: "I slept beautifully. How was your side?",
    otto: "Beautiful. I'll send you a postcard.",
  ),
  Night(
    title: "Connecting flight",
    note: "A sleeper who's spun hard enough flies right over the gap.",
    picture: """
      .  _  A  _  O  |  _  _  _  _  .
      .  .  .  .  <2 #  #  .  .  .  .
      .  .  .  .  <2 #  #  .  .  .  .
      .  .  .  .  <2 #  #  .  .  .  .
      """,
    solution: "O< A> A< A>",
    ada: "I slept beautifully. Weren't you on this side?",
    otto: "Beautifully. I do love to travel.",
  ),
  Night(
    title: "Air conditioning",
    note: "Nobody can find the switch, and Otto's feet are under the vent.",
    picture: """
      .  _  _  _  |  A  _  O* .
      .  .  .  .  .  <3 .  .  .
      .  .  .  .  .  <3 .  .  .
      .  .  .  .  .  <3 .  .  .
      """,
    solution: "O< O< O> A> O<",
    ada: "I slept beautifully. I dreamed I could fly.",
    otto: "Beautifully. You did look very graceful.",
  ),
  Night(
    title: "The family suite",
    note: "They paid extra for a cot. Pip, who's longer than the gap is wide, is in no danger.",
    picture: """
      .  _  _  A  |  T  T  O  .
      .  .  .  <1 #  #  .  .  .
      .  .  .  <1 #  #  .  .  .
      .  .  .  #  #  #  #  .  .
      """,
    solution: "O< O< O> A> O< A>",
    ada: "I slept beautifully. So did the cot.",
    otto: "Beautifully. That child will build bridges.",
  ),
  Night(
    title: "Late checkout",
    note: "This isn't even their cat.",
    picture: """
      .  _  A  _  |  _  O  _  .
      .  #  <1 #  #  #  .  .  .
      .  #c <2 #  #  .  .  .  .
      .  #  <2 #  #  .  .  .  .
      """,
    solution: "O< A> A< O< O> A> O> O< O> O< O<",
    ada: "I slept beautifully. Five stars.",
    otto: "Beautifully. I saw at least five.",
  ),
]
