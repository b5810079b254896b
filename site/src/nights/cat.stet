// The cat pins one square of the blanket, and can't be crossed.
import ../night { Night }

pub const nights: List<Night> = [
  Night(
    title: "Not allowed on the bed",
    note: "The cat pins one square. No cloth slides under her, and nobody rolls past her. Nobody would dare.",
    picture: """
      .  A  _  _  _  O  _  _  _  .
      .  <2 #  #c #  .  .  .  .  .
      .  <2 #  #  #  .  .  .  .  .
      .  <2 #  #  #  .  .  .  .  .
      """,
    solution: "A> O> O< O<",
    ada: "I slept beautifully. Was the cat in here?",
    otto: "Beautifully. No, she knows the rules.",
  ),
  Night(
    title: "Some slack",
    note: "Folds are spare cloth. A pull smooths them out before anything else has to give.",
    picture: """
      .  _   A  _  _  O  _  .
      .  ### <1 #  #  .  .  .
      .  ### <1 #  #  .  .  .
      .  ### <1 #c #  .  .  .
      """,
    solution: "A< A> O> O< O<",
    ada: "I slept beautifully, from the ankles up.",
    otto: "Beautifully. I've a little fur in my teeth.",
  ),
  Night(
    title: "Paperweight",
    note: "Otto can't unwind without meeting the cat. Someone will have to do it for him.",
    picture: """
      .  A  _  _  _  _  _  O  .
      .  .  .  .  #  #c #  >2 .
      .  .  .  .  #  #  #  >2 .
      .  .  .  .  #  #  #  >2 .
      """,
    solution: "A> A> O< A< A> A>",
    ada: "I slept beautifully. You were purring.",
    otto: "Beautifully. I thought that was you.",
  ),
  Night(
    title: "The small blanket",
    note: "The big one's in the wash. The cat has the top stripe, so the others must come to her.",
    picture: """
      .  A  _  _  _  O  _  _  _  .
      .  .  .  .  #  #  #c .  .  .
      .  .  .  #  #  #  .  .  .  .
      .  .  #  #  #  .  .  .  .  .
      """,
    solution: "O< O> A> A> O< A>",
    ada: "I slept beautifully. It's plenty big enough.",
    otto: "Beautifully. I believe it's a tea towel.",
  ),
  Night(
    title: "Her bed now",
    note: "Ada has one wrap too many, and a cat at her back.",
    picture: """
      .  _  _  A  _  _  _  _  O  .
      .  #  #  #  #  #  #  .  .  .
      .  #  #  <1 #c #  .  .  .  .
      .  #  #  <1 #  #  .  .  .  .
      """,
    solution: "O< O< O> O> A> O< O< O<",
    ada: "I slept beautifully. Kind of her to have us.",
    otto: "Beautifully. We should leave a review.",
  ),
]
