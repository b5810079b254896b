// The first nights teach winding, paying out, shoving and spinning.
import ../night { Night }

pub const nights: List<Night> = [
  Night(
    title: "The burrito",
    note: "Ada has wound herself in twice. Roll her back to the right to pay the blanket out, and get Otto under it too.",
    picture: """
      .  A  _  _  _  O  .
      .  <2 #  .  .  .  .
      .  <2 #  .  .  .  .
      .  <2 #  .  .  .  .
      """,
    solution: "A> A> O<",
    ada: "I slept beautifully.",
    otto: "So did I. I don't think either of us moved.",
  ),
  Night(
    title: "Overboard",
    note: "Most of it is on the floor. Whoever lies under the edge has a grip, and reels it in by rolling away.",
    picture: """
      .   _  A  _  _  O  .
      ### #  .  .  .  .  .
      ### #  .  .  .  .  .
      ### #  .  .  .  .  .
      """,
    solution: "A< A> O< O< O<",
    ada: "I slept beautifully. Is this a dust bunny?",
    otto: "Me too. That one's mine.",
  ),
  Night(
    title: "Ten cold toes",
    note: "Toes poke out of a wrap, so Ada needs room to unwind. Rolling into someone shoves them a square.",
    picture: """
      .  _  A  O  _  _  _  .
      .  .  >2 #  .  .  .  .
      .  .  >2 #  .  .  .  .
      .  .  >2 #  .  .  .  .
      """,
    solution: "A> A> O< A< A<",
    ada: "I slept beautifully. You're so considerate.",
    otto: "Beautifully. I kept to my own side.",
  ),
  Night(
    title: "Spin cycle",
    note: "They both have a grip, so the cloth is taut. If Ada rolls away, Otto spins a square for each wrap. Count first.",
    picture: """
      .  _  _  _  A  _  O  _  _  .
      .  .  .  .  #  #  >3 .  .  .
      .  .  .  .  #  #  >3 .  .  .
      .  .  .  .  #  #  >3 .  .  .
      """,
    solution: "O< A< A>",
    ada: "I slept beautifully. I dreamed I started a lawnmower.",
    otto: "Beautifully! I dreamed I was one.",
  ),
  Night(
    title: "On the bias",
    note: "The blanket has gone crooked. Each stripe is gripped, wound and paid out by itself.",
    picture: """
      .  A  O  _  _  _  _  .
      .  >1 #  #  .  .  .  .
      #  >1 #  .  .  .  .  .
      ## >1 .  .  .  .  .  .
      """,
    solution: "A> A> A> O< A< A<",
    ada: "I slept beautifully. I woke up diagonal.",
    otto: "Beautifully. It suits you.",
  ),
  Night(
    title: "Joint custody",
    note: "Otto has nearly all of it, and Ada is lying just where he'd have to unroll.",
    picture: """
      .  _  _  A  O  _  _  .
      .  .  .  .  <3 #  .  .
      .  .  .  .  <3 #  .  .
      .  .  .  .  <3 #  .  .
      """,
    solution: "O< O< A> A< A> O<",
    ada: "I slept beautifully. We're good at sharing.",
    otto: "Beautifully. Some couples fight over it, you know.",
  ),
]
