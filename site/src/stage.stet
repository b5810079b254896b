// The picture of the bed.
import ./aim
import ./art/forecast { Forecast }
import ./art/frame { Frame }
import ./art/layout
import ./art/ring { Ring, Scuffle, Sunrise }
import ./art/scene { Scene }
import ./art/sleeper { Mood }
import ./bed { Who }
import ./game
import ./narration
import ./playback
import ./turn { Turn, play }

pub view Stage() {
  live bed = game.night.bed
  live frame = playback.current else Frame.still(game.position)

  // A fall that a night comes back with is at rest.
  live has_just_fallen =
    game.news is :rolled(_, _) and @frame.nearest().status(@bed) == :on_the_floor

  <div class="stage" class.jolted={@has_just_fallen}>
    <svg
      class="picture"
      viewBox={layout.view_box(@bed)}
      role="img"
      aria-label={narration.of_picture(@bed, game.position)}
      on.pointerdown={aim.grab(event)}
      on.pointermove={aim.pull(event)}
      on.pointerup={aim.release(event)}
      on.pointercancel={aim.cancel()}
      on.lostpointercapture={aim.lose(event)}
    >
      if playback.phase == :morning { <Sunrise bed={@bed}/> }
      <Scene
        bed={@bed}
        frame={@frame}
        mood={mood_in(playback.phase)}
        is_cat_glaring={game.news == :cat_objects}
      />
      if intended_turn() is some(turn) { <Forecast bed={@bed} turn={turn}/> }
      if playback.phase == :wrestling {
        <Ring bed={@bed}/>
        for who in Who.all {
          <g transform="translate({@frame.sleeper_x(who)} 0)"><Scuffle/></g>
        }
      }
    </svg>
  </div>
}

fn intended_turn() -> Turn? {
  if game.status != :restless or playback.current is not none { return none }
  play(game.night.bed, game.position, try aim.intended)
}

table mood_in(phase: playback.Phase) -> Mood? {
  :night     => none
  :wrestling => :straining
  :morning   => :beaming
}
