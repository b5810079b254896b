import icons { Icon }
import ./calendar { chapters, nights }
import ./diary
import ./night { Night }

pub view NightPicker(current: Int, on.pick: Int) {
  <p class="progress">
    "{diary.solved_count} of {nights.size} slept through. A star is for the fewest rolls."
  </p>
  for chapter in chapters {
    <section class="chapter">
      <h3>{chapter.title}</h3>
      <div class="tiles">
        for night in chapter.nights key night.title {
          index = nights.find(night) else panic("every chapter's nights are in the calendar")
          <Tile
            night={night}
            number={index + 1}
            is_current={index == current}
            on.click={on.pick(index)}
          />
        }
      </div>
    </section>
  }
}

view Tile(night: Night, number: Int, is_current: Bool, ...button) {
  live best = diary.best_rolls(night)
  live outcome = if @best is some(rolls) { ", solved in {rolls}" } else { "" }

  <button
    class="tile"
    class.solved={@best is not none}
    aria-label="Night {number}: {night.title}{@outcome}"
    aria-current={is_current}
    autofocus={is_current}
    ...
  >
    <b>"{number}"</b>
    if @best is some(rolls) {
      <small>
        if rolls == night.fewest_rolls() { <span class="fewest"><Icon name={icons.star}/></span> }
        "in {rolls}"
      </small>
    }
  </button>
}
