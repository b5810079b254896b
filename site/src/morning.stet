// What's under the bed once a night is solved.
import icons { Icon }
import ./calendar { nights }
import ./dialogs
import ./diary
import ./game
import ./opening
import ./playback
import ./sharing { CopyLink }

// The button comes first, so that a double click on it doesn't land on one of the morning's.
pub view Ringside() {
  <button autofocus on.click={playback.skip_to(:morning)}>"Skip to morning"</button>
  <p class="news" role="status">"Both covered! Let's see that again."</p>
}

pub view Morning() {
  live rolls = game.count
  live fewest = game.night.fewest_rolls()

  <p class="verdict" role="status">
    if game.night_index is some(index) { "Night {index + 1}" } else { "This night" }
    " took {@rolls.with_noun("roll", "rolls")}. "
    if @rolls == @fewest { "It can't be done in fewer." } else { "It can be done in {@fewest}." }
    if game.night_index is not none and diary.solved_count == nights.size {
      " They've slept through the whole month!"
    }
  </p>
  <div class="row">
    <button on.click={playback.replay(game.attempt.turns)}>"Watch again"</button>
    <button on.click={game.restart()}>"Play again"</button>
    if game.night_index is none { <CopyLink/> }
    if game.night_index is some(index) and index + 1 < nights.size {
      <button class="primary" autofocus on.click={opening.open(:of_the_month(index + 1))}>
        "Next night" <Icon name={icons.moon}/>
      </button>
    } else {
      <button class="primary" autofocus on.click={dialogs.open(:nights)}>
        if game.night_index is none { "See your nights" } else { "See the month" }
      </button>
    }
  </div>
}
