// What the ringside announcer shouts during the replay.
import ./bed { Who }
import ./turn { Stunt }

pub const opening = "Ada versus Otto! Ding ding!"
pub const count_out: List<Text> = ["One!", "One! Two!", "One! Two! Three! Lights out!"]

// The announcer goes through the calls for a stunt in turn, so as not to repeat one.
pub fn call(who: Who, stunt: Stunt, beat_number: Int) -> Text {
  (name, rival) = (who.title, who.partner().title)
  calls: List<Text> = match stunt {
    :rolls => ["{name} is on the move!", "{name} goes for the ropes!", "A feint from {name}!"]
    :winds => ["{name} with the death roll!", "It's the burrito!", "{name} wants it all!"]
    :pays_out => ["{name} breaks the hold!", "A reverse burrito!", "{name} rolls out the carpet!"]
    :is_shoved => ["{rival} drops the elbow!", "{name} takes a knee!", "Where is the referee?"]
    :is_spun => ["{name} gets the rotisserie!", "{rival} pulls the ripcord!", "{name} is airborne!"]
    :bounces => ["Off the top rope!", "A springboard {name}!", "Somebody stop {name}!"]
    :recoils => ["The frozen foot!", "Those toes can't be legal!", "{name} gets the icicle!"]
  }

  calls[beat_number % calls.size]
}
