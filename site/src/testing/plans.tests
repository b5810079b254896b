// Stripes and made nights that are laid out by hand.
import ../bed { Pair }
import ../calendar { nights }
import ../diagram
import ../plan { Plan }
import ../stripe { Stripe }

pub fn laid(left: Int, right: Int, folds: [Int] = [], wraps: Pair = Pair {}) -> Stripe {
  Stripe.laid(left, right, folds, wraps) else panic("it's in pieces")
}

// Night 1, with Otto nearer.
pub fn short_night(otto_on: Int = 4) -> Plan {
  var plan = nights[0].plan()
  plan.start.columns.otto = otto_on - 1
  plan
}

// It takes 15 rolls with Ada on square 6, and 16 with her on 7.
pub fn long_night(ada_on: Int) -> Plan {
  (bed, start) = diagram.parse("""
    .  A*  _  _  _  _  _  _  _  O  .
    .  ### .  .  .  .  .  .  .  .  .
    .  ### .  .  .  .  .  .  .  .  .
    .  ### .  .  .  .  .  .  .  .  .
    """)
  var plan = Plan { title: "The long way", bed, start }
  plan.start.columns.ada = ada_on - 1
  plan
}

// Tens of thousands of positions are within 15 rolls of this one, and none is asleep.
pub fn sleepless_night() -> Plan {
  (bed, start) = diagram.parse("""
    .  _  _  A  _  _      O  _  _  _  .
    .  ## #  <1 #  #      .  .  .  .  .
    .  .  .  .  .  .      .  .  .  .  #######
    .  .  .  .  #  ###### .  .  .  .  .
    """)
  Plan { title: "Wide awake", bed, start }
}
