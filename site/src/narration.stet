// Says in words what the picture shows.
import ./art/frame { Frame, frames_of }
import ./bed { Bed, Row, Who }
import ./fitness { Verdict, most_rolls }
import ./plan { Flaw, Thing, least_cloth, least_width, longest_title, most_cloth, most_width }
import ./position { Position }
import ./solver { Advice }
import ./tools { Refusal }
import ./turn { Roll, Stunt, Turn }

pub fn of_roll(roll: Roll) -> Text { "Roll {roll.who.title} {roll.toward.name}" }

pub fn of_turn(bed: Bed, turn: Turn) -> Text {
  (frames_of(turn).map(of_beat) + of_falls(bed, turn.end)).join(" ")
}

pub fn of_falls(bed: Bed, position: Position) -> List<Text> {
  fallen = Who.all.filter(who => position.has_fallen(bed, who))
  fallen.map(who => {
    place = if bed.gap == position.column(who) { "down the gap" } else { "on the floor" }
    "{who.title} is {place}!"
  })
}

fn of_beat(beat: Frame) -> Text {
  var text = "{beat.who.title} {verb(beat.stunt)}."
  if beat.bounces_into_partner() { text += " {beat.who.partner().title} {verb(:is_shoved)}." }
  text
}

table verb(stunt: Stunt) -> Str {
  :rolls     => "rolls over"
  :winds     => "winds the blanket on"
  :pays_out  => "pays out a wrap"
  :is_shoved => "is shoved along"
  :is_spun   => "is spun by the taut cloth"
  :bounces   => "bounces off the spring"
  :recoils   => "recoils from those feet"
}

pub fn of_advice(advice: Advice) -> Text {
  match advice {
    :roll(next, rolls_left) =>
      "{of_roll(next)}. Sleep is {rolls_left.with_noun("roll", "rolls")} away."
    :undo(rolls) => "There's no sleep from here. Undo {rolls.with_noun("roll", "rolls")}."
    :none_within(rolls) => "No sleep found within {rolls} rolls. Try Undo."
  }
}

pub fn of_verdict(verdict: Verdict) -> Text {
  match verdict {
    :fit(fit) => "It can be done in {fit.night.fewest_rolls()}."
    :unfit(flaw) => of_flaw(flaw)
  }
}

fn of_flaw(flaw: Flaw) -> Text {
  match flaw {
    :empty_title => "The title is empty."
    :long_title => "The title has more than {longest_title} characters."
    :bad_width => "A bed is {least_width} to {most_width} squares wide."
    :off_the_bed(thing) => "{subject(thing)} has to be on the bed."
    :gap_at_the_side => "The gap can't be in the first or last column."
    :past_the_floor(row) => "The {row.name} stripe can reach only one square off the bed."
    :piled_too_high(row) => "The {row.name} stripe can have at most {most_cloth} squares of cloth."
    :unequal_cloth(chest, knees, toes) =>
      "The stripes have {chest}, {knees} and {toes} squares of cloth, but must be equal."
    :wrong_cloth(total) => {
      squares = total.with_noun("square", "squares")
      "Each stripe has {squares} of cloth, but needs {least_cloth} to {most_cloth}."
    }
    :out_of_order => "Ada, any Pip and Otto must lie in that order, without overlapping."
    :wrapped_outside(who, row) =>
      "{who.title} is wrapped in the {row.name} stripe, but isn't under it."
    :shared_column(thing, other) => "{subject(thing)} is in {other.title}'s column."
    :fold_under_cat => "There's a fold under the cat."
    :beside_cold_feet(who) => "{who.title} starts beside {who.partner().title}'s cold feet."
    :already_won => "It's already won."
    :no_sleep => "There's no sleep within {most_rolls} rolls."
  }
}

pub fn of_refusal(refusal: Refusal) -> Text {
  match refusal {
    :flawed(flaw) => of_flaw(flaw)
    :no_stripe => "Choose a square below the pillows."
    :no_cloth => "There's no cloth there to fold."
    :no_fold => "There's no fold there."
    :no_sleeper => "Neither sleeper lies there."
    :no_wrap => "There's no wrap there."
  }
}

fn subject(thing: Thing) -> Text { thing.title[..1].upper_ascii() + thing.title[1..] }

// What's left to cover.
pub fn of_warmth(position: Position, who: Who) -> Text {
  cold = Row.all.filter(row => not position.is_warm(who, row))
  match cold {
    [] => "snug"
    [_, _, _] => "cold all over"
    else => "cold " + cold.map(row => row.name).join(" and ")
  }
}

// The whole picture, for someone who can't see it. The mattress's squares count from 1.
pub fn of_picture(bed: Bed, position: Position) -> Text {
  var parts: List<Text> = ["A bed {bed.width} squares wide."]
  for who in Who.all { parts.push("{who.title} is at {position.column(who) + 1}.") }
  for row in Row.all { parts.push(of_stripe(position, row)) }
  if bed.cat is some(cat) {
    parts.push("The cat is at {cat.column + 1}, by the {cat.row.name}.")
  }

  if bed.cold_feet is some(who) { parts.push("{who.title} has icy feet.") }
  if position.toddler is some(column) { parts.push("Pip is at {column + 1} and {column + 2}.") }
  if bed.gap is some(column) { parts.push("The gap is at {column + 1}.") }
  if bed.spring is some(column) { parts.push("The spring is at {column + 1}.") }
  parts.join(" ")
}

fn of_stripe(position: Position, row: Row) -> Text {
  stripe = position.stripe(row)
  var text = "The {row.name} stripe covers {stripe.left + 1} to {stripe.right + 1}"
  for fold in stripe.folds { text += ", with a fold at {fold + 1}" }
  for who in Who.all {
    unwinding = stripe.unwinding(who) else continue
    text += ", with {stripe.wraps_on(who).with_noun("wrap", "wraps")} on {who.title}"
    text += ", paid out by rolling {unwinding.name}"
  }

  text + "."
}
