// A sleeper who's beside cold feet recoils two squares.
import ../night { Night }

pub const nights: List<Night> = [
  Night(
    title: "First frost",
    note: "Otto's feet are like ice. If Ada ends up beside him she recoils two squares, and loses a wrap for each.",
    picture: """
      .  _  A  _  _  O* .
      .  .  >2 #  .  .  .
      .  .  >2 #  .  .  .
      .  .  >2 #  .  .  .
      """,
    solution: "A> A> A< O<",
    ada: "I slept beautifully. Did somebody scream?",
    otto: "Beautifully. A fox, I expect.",
  ),
  Night(
    title: "No need for socks",
    note: "He says they'll warm up in a minute.",
    picture: """
      .  _  _  A  _  O* _  .
      .  .  .  #  #  >3 .  .
      .  .  .  #  #  >3 .  .
      .  .  .  #  #  >3 .  .
      """,
    solution: "A> O< A< A>",
    ada: "I slept beautifully. I've bought you some socks.",
    otto: "Me too! What's the occasion?",
  ),
  Night(
    title: "Served cold",
    note: "Ada has been standing on the bathroom tiles. On purpose.",
    picture: """
      .  _  A* _  _  O  _  .
      .  .  .  #  #  <2 .  .
      .  .  .  #  #  <2 .  .
      .  .  .  #  #  <2 .  .
      """,
    solution: "A< O< O< O< A> A>",
    ada: "I slept beautifully. Never better.",
    otto: "Beautifully. I dreamed about Shackleton.",
  ),
  Night(
    title: "The spare room",
    note: "A narrow bed, a crooked blanket, and not much room to flinch.",
    picture: """
      .  A  _  _  O* _  .
      .  #  #  #  >2 .  .
      .  .  #  #  >2 #  .
      .  .  .  #  >1 #  ##
      """,
    solution: "A> O> A> A> O< O< O> A>",
    ada: "I slept beautifully. Do tell your mother.",
    otto: "Beautifully. She's right, who needs heating?",
  ),
  Night(
    title: "The longest night",
    note: "Straighten it a little at a time.",
    picture: """
      .  _  A* _  O  _  .
      .  #  #  #  .  .  .
      .  .  #  #  #  .  .
      .  .  .  #  #  #  .
      """,
    solution: "A< O< O< O< A> A< A> A< O< O<",
    ada: "I slept beautifully. It went by in a flash.",
    otto: "Beautifully. I can almost feel my left foot.",
  ),
]
