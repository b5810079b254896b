import icons { Icon }
import widgets/dialog
import ./calendar { chapters, nights }
import ./diary
import ./night { Night }
import ./opening { Wish }
import ./shelf
import ./titles { shown_title }

pub view NightPicker(current_id: Str, on.pick: Wish) {
  <p class="progress">
    "{diary.solved_count} of {nights.size} slept through. A star is for the fewest rolls."
  </p>
  for chapter in chapters {
    <section class="chapter">
      <h3>{chapter.title}</h3>
      <div class="tiles">
        for night in chapter.nights key night.title {
          index = nights.find(night) else panic("every chapter's nights are in the calendar")
          <Tile
            kind="Night"
            number={index + 1}
            title={night.title}
            night={night}
            is_current={night.id == current_id}
            on.click={on.pick(:of_the_month(index))}
          />
        }
      </div>
    </section>
  }
  <YourNights current_id={current_id} on.pick={on.pick(value)}/>
}

view YourNights(current_id: Str, on.pick: Wish) {
  live listed = shelf.entries.filter(entry => shelf.verdicts.get(entry.id) is not some(:unfit(_)))

  task judge_each {
    restart on shelf.entries

    for entry in copy shelf.entries { _ = await shelf.verdict_on(entry) }
  }

  if @listed.is_empty() { return }
  <section class="chapter yours">
    <h3>"Your nights"</h3>
    <div class="tiles">
      for index, entry in @listed {
        title = shown_title(entry.plan.title)
        <div class="made-night">
          <Tile
            kind="Your night"
            number={index + 1}
            title={title}
            night={if shelf.verdicts.get(entry.id) is some(:fit(fit)) { fit.night } else { none }}
            is_current={entry.id == current_id}
            on.click={on.pick(:shelved(entry.id))}
          />
          if shelf.has_failed_to_save(entry.id) { <small>"not saved"</small> }
          <button
            class="ghost remove"
            aria-label="Remove your night {index + 1}: {title}"
            on.click={ask_to_remove(entry)}
          >
            <Icon name={icons.trash_2}/>
          </button>
        </div>
      }
    </div>
  </section>
}

action ask_to_remove(entry: shelf.Entry) {
  skip if running

  is_sure = await dialog.confirm(
    "Remove “{shown_title(entry.plan.title)}”?",
    detail: "Its score and rolls go with it.",
    accept: "Remove",
    is_destructive: true,
  )
  if is_sure { opening.remove(entry.id) }
}

// `night` is none until a made night has been judged.
view Tile(kind: Str, number: Int, title: Str, night: Night?, is_current: Bool, ...button) {
  live so_far = diary.latest_count(night)
  live best: Int? = if night is some(judged) { diary.best_rolls(judged) } else { none }
  live outcome = if @best is some(rolls) { ", solved in {rolls}" } else { "" }
  live progress = "{@so_far.rolls.with_noun("roll", "rolls")} so far"
  live unfinished = if @so_far.rolls > 0 { ", {@progress}" } else { "" }

  <button
    class="tile"
    class.solved={@best is not none}
    aria-label="{kind} {number}: {title}{@outcome}{@unfinished}"
    aria-current={is_current}
    autofocus={is_current}
    ...
  >
    <b>"{number}"</b>
    <span class="about">
      <span class="title"><bdi>{title}</bdi></span>
      if night is none { <small>"checking…"</small> }
      if @best is some(rolls) {
        <small>
          if rolls == night?.fewest_rolls() {
            <span class="fewest"><Icon name={icons.star}/></span>
          }
          "in {rolls}"
        </small>
      }
      if @so_far.rolls > 0 { <small class="so-far">{@progress}</small> }
    </span>
  </button>
}
