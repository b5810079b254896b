// The toddler takes up two squares between the sleepers, and passes on any shove.
import ../night { Night }

pub const nights: List<Night> = [
  Night(
    title: "Just this once",
    note: "Pip had a bad dream, and sleeps sideways. Roll into Pip, and the shove is passed along.",
    picture: """
      .  A  _  T  T  O  _  .
      .  .  .  .  .  >3 .  .
      .  .  .  .  .  >3 .  .
      .  .  .  .  .  >3 .  .
      """,
    solution: "O< A> O< A> A>",
    ada: "I slept beautifully. You hardly notice Pip.",
    otto: "Beautifully. Is there a footprint on my face?",
  ),
  Night(
    title: "The letter H",
    note: "There's plenty of blanket. It's just all in one place.",
    picture: """
      .  _   A  T  T  O  .
      ## ### <1 .  .  .  .
      ## ### <1 .  .  .  .
      ## ### <1 .  .  .  .
      """,
    solution: "A< A> A< A> O<",
    ada: "I slept beautifully, all eleven minutes.",
    otto: "Beautifully. Eleven? Show-off.",
  ),
  Night(
    title: "Growth spurt",
    note: "The blanket is exactly as wide as the family.",
    picture: """
      .  _  A  T  T  _  O  _  .
      .  .  .  #  #  #  #  .  .
      .  .  #  #  #  #  .  .  .
      .  #  #  #  #  .  .  .  .
      """,
    solution: "A< A> A> A< O< O< O<",
    ada: "I slept beautifully. They're only small once.",
    otto: "Beautifully. When was that?",
  ),
  Night(
    title: "Full house",
    note: "Pip has brought the cat.",
    picture: """
      .  _  _  A  T  T  O  .
      .  #c #  <3 .  .  .  .
      .  .  #  <3 #  .  .  .
      .  .  .  <3 #  #  .  .
      """,
    solution: "A< A> O< A> A< A> O<",
    ada: "I slept beautifully. Shall we get a dog?",
    otto: "Beautifully. A big one.",
  ),
  Night(
    title: "King size",
    note: "They bought a bigger bed. The middle was taken at once.",
    picture: """
      .  _  A  _  T  T   O  _  _  .
      .  .  .  .  #  ### #  #  .  .
      .  .  .  #  #c ### #  .  .  .
      .  .  #  #  #  ### .  .  .  .
      """,
    solution: "O< O> A< A> A> O> O< O<",
    ada: "I slept beautifully. So much room!",
    otto: "Beautifully. I had a whole edge to myself.",
  ),
]
