import icons { Icon }
import storage
import ./calendar { chapters, nights }
import ./diary
import ./night { Night }

pub view NightPicker(current: Int?, on.pick: Int) {
  var rolls_so_far = count_rolls()
  live other_tabs = storage.watch(diary.rolls_prefix, on.outside_change: recount())

  fn recount() { @rolls_so_far = count_rolls() }

  <p class="progress">
    "{diary.solved_count} of {nights.size} slept through. A star is for the fewest rolls."
  </p>
  for chapter in chapters {
    <section class="chapter">
      <h3>{chapter.title}</h3>
      <div class="tiles">
        for night in chapter.nights key night.title {
          index = nights.find(night) else panic("every chapter's nights are in the calendar")
          <Tile
            night={night}
            number={index + 1}
            rolls_so_far={@rolls_so_far[index]}
            is_current={index == current}
            on.click={on.pick(index)}
          />
        }
      </div>
    </section>
  }
}

fn count_rolls() -> List<Int> { nights.map(night => diary.latest_attempt(night).turns.size) }

view Tile(night: Night, number: Int, rolls_so_far: Int, is_current: Bool, ...button) {
  live best = diary.best_rolls(night)
  live outcome = if @best is some(rolls) { ", solved in {rolls}" } else { "" }
  live progress = "{rolls_so_far.with_noun("roll", "rolls")} so far"
  live unfinished = if rolls_so_far > 0 { ", {@progress}" } else { "" }

  <button
    class="tile"
    class.solved={@best is not none}
    aria-label="Night {number}: {night.title}{@outcome}{@unfinished}"
    aria-current={is_current}
    autofocus={is_current}
    ...
  >
    <b>"{number}"</b>
    <span class="about">
      <span class="title">{night.title}</span>
      if @best is some(rolls) {
        <small>
          if rolls == night.fewest_rolls() { <span class="fewest"><Icon name={icons.star}/></span> }
          "in {rolls}"
        </small>
      }
      if rolls_so_far > 0 { <small class="so-far">{@progress}</small> }
    </span>
  </button>
}
