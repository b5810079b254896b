// A loose spring throws whoever lands on it one square further.
import ../night { Night }

pub const nights: List<Night> = [
  Night(
    title: "Spring has sprung",
    note: "Home again, and a spring has come through. Whoever lands on it bounces one square further.",
    picture: """
      .  _  _  A  O  @  _  _  .
      .  .  .  >3 #  .  .  .  .
      .  .  .  >3 #  .  .  .  .
      .  .  .  >3 #  .  .  .  .
      """,
    solution: "A> A> O< A<",
    ada: "I slept beautifully. There's no bed like your own.",
    otto: "Beautifully. I feel full of bounce.",
  ),
  Night(
    title: "Years left in it",
    note: "A bounce knocks off a wrap, just as a shove does.",
    picture: """
      .  _  _  A  @  O  _  .
      .  .  .  .  ## #  #  .
      .  .  .  #  ## #  .  .
      .  .  #  #  ## .  .  .
      """,
    solution: "O< A< A> O> A> O> A> O< A>",
    ada: "I slept beautifully. We could flip the mattress.",
    otto: "Beautifully. It's only fair. It flipped me.",
  ),
  Night(
    title: "The boiler goes",
    note: "The engineer will come between eight and April.",
    picture: """
      .  _  _  @  A* _  _  O  _  .
      .  .  .  .  .  #  #  #  #c .
      .  .  .  .  #  #  #  #  .  .
      .  .  #  #  #  #  .  .  .  .
      """,
    solution: "O< A< O< O> A> O> A> O< O< A>",
    ada: "I slept beautifully. Look, I can see my breath.",
    otto: "Beautifully. My glass of water has set.",
  ),
  Night(
    title: "No jumping on the bed",
    note: "They have been very firm with Pip about this.",
    picture: """
      .  _  A  T@ T  _  O  _  .
      .  .  .  .  ## #  #  .  .
      .  .  .  #  ## #  .  .  .
      .  .  #  #  ## .  .  .  .
      """,
    solution: "O< O< O> A> O> A> O< O> O< A>",
    ada: "I slept beautifully. We set a good example.",
    otto: "Beautifully. The ceiling needs dusting.",
  ),
  Night(
    title: "The anniversary",
    note: "Everyone has come. It's an early night, with the title on the line.",
    picture: """
      .  _  A  _  T  T  @  _  O  .
      .  .  >1 #  #  #  .  .  .  .
      .  .  #  #  #c #  #  .  .  .
      .  .  >1 #  #  #  .  .  .  .
      """,
    solution: "O< O< O> A> A> A< A> O< O<",
    ada: "I slept beautifully. Should we get a second blanket?",
    otto: "So did I. Whatever for?",
  ),
]
