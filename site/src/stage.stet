// The picture of the bed.
import ./art/frame { Frame }
import ./art/layout
import ./art/scene { Scene }
import ./game
import ./narration
import ./playback

pub view Stage() {
  live bed = game.night.bed
  live frame = playback.current else Frame.still(game.position)

  <div class="stage" class.jolted={@frame.nearest().status(@bed) == :on_the_floor}>
    <svg
      class="picture"
      viewBox={layout.view_box(@bed)}
      role="img"
      aria-label={narration.of_picture(@bed, game.position)}
    >
      <Scene bed={@bed} frame={@frame} is_cat_glaring={game.news == :cat_objects}/>
    </svg>
  </div>
}
