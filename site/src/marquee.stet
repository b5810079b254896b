// The words above the bed.
import ./game
import ./playback
import ./sharing { CopyLink }
import ./shelf
import ./titles { shown_title }

pub view Marquee() {
  <div class="marquee">
    match playback.phase {
      :night => if game.night_index is some(index) {
        <h2><span>"Night {index + 1} "</span>{game.night.title}</h2>
        <p>{game.night.note}</p>
      } else {
        <h2 class="made" dir="auto">{shown_title(game.night.title)}</h2>
        if shelf.has_failed_to_save(game.night.id) {
          <p class="unsaved" role="status">"This night isn't saved, and lasts until a reload."</p>
        } else if shelf.find(game.night.id) is none {
          <p class="unsaved" role="status">"Another tab removed this, so nothing is saved."</p>
        }
        <CopyLink/>
      }
      :wrestling => <div class="call" key={playback.call}>{playback.call}</div>
      :morning => <div class="remarks">
        <p class="remark ada"><span class="sr-only">"Ada: "</span>{game.night.ada_says}</p>
        <p class="remark otto"><span class="sr-only">"Otto: "</span>{game.night.otto_says}</p>
      </div>
    }
  </div>
}
