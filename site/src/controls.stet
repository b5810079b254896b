// The words and buttons under the bed.
import icons { Icon }
import widgets/shortcuts
import ./aim
import ./art/figure { resting_mood }
import ./art/sleeper { Head }
import ./bed { Side, Who }
import ./diary
import ./game
import ./keys
import ./narration
import ./turn { Roll }

pub view Report() {
  <p class="news" role="status">
    match game.news {
      :nothing => if game.status == :on_the_floor {
        "{narration.of_falls(game.night.bed, game.position).join(" ")}"
      } else if game.visit.before_restart is not none {
        "Restarted."
      } else if game.night_index == 0 {
        "Drag a sleeper sideways, or use the buttons or their keys."
      }
      :rolled(turn, did_cancel) => {
        "{narration.of_turn(game.night.bed, turn)}"
        if did_cancel { " Those two rolls don't count." }
      }
      :cat_objects => "That would disturb the cat, so nobody moves."
      :bad_link => <strong>"That link doesn't work, so no night was added."</strong>
      :looking_ahead => "Looking ahead…"
      :hint(advice) => "{narration.of_advice(advice)}"
    }
    if game.visit.before_restart is some(earlier) {
      " Undo brings back your {earlier.turns.size.with_noun("roll", "rolls")}."
    }
  </p>
}

pub view Controls() {
  <div class="controls">
    <Pad who={:ada}/>
    <div class="tools">
      <div class="row">
        <button
          class.primary={game.status == :on_the_floor}
          disabled={not game.visit.can_undo()}
          on.click={game.undo()}
        >
          <Icon name={icons.undo_2}/>"Undo"
        </button>
        <button disabled={game.attempt.turns.is_empty()} on.click={game.restart()}>
          <Icon name={icons.rotate_ccw}/>"Restart"
        </button>
        <button on.click={game.ask_for_hint()}><Icon name={icons.lamp}/>"Hint"</button>
      </div>
      <p class="tally">
        "{game.count.with_noun("roll", "rolls")} · it can be done in {game.night.fewest_rolls()}"
        if diary.has_failed_to_save(game.night) { " · not saved" }
      </p>
    </div>
    <Pad who={:otto}/>
  </div>
}

view Pad(who: Who) {
  live has_fallen = game.position.has_fallen(game.night.bed, who)

  <div class="pad {who.name}" role="group" aria-label={who.title}>
    <RollButton who={who} toward={:left}/>
    <svg viewBox="-58 -72 116 124" aria-hidden="true">
      <Head who={who} mood={resting_mood(game.night.bed, game.position, who)}/>
    </svg>
    <RollButton who={who} toward={:right}/>
    <p class="warmth" class.chilly={not game.position.is_snug(who)}>
      <b>"{who.title}: "</b>
      if @has_fallen { "out of bed" } else { {narration.of_warmth(game.position, who)} }
    </p>
  </div>
}

view RollButton(who: Who, toward: Side) {
  live roll = Roll { who, toward }

  <button
    class="roll"
    class.hinted={game.news is :hint(:roll(next, _)) and next == @roll}
    aria-label={narration.of_roll(@roll)}
    disabled={game.status != :restless}
    on.click={
      aim.hover(none)
      game.roll(@roll)
    }
    on.pointerenter={if not event.touch { aim.hover(@roll) }}
    on.pointerleave={aim.hover(none)}
  >
    <Icon name={if toward == :left { icons.chevron_left } else { icons.chevron_right }}/>
    <shortcuts.KeyCaps keys={keys.for_roll(who, toward)}/>
  </button>
}
