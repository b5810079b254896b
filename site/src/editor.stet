// Where a night is made.
import icons { Icon }
import ./board { Board }
import ./draft
import ./fitness { FitNight }
import ./keys
import ./narration
import ./titles { shown_title }
import ./tools { Tool }

pub view Editor(on.play: FitNight) {
  var tool = Tool.ada

  task check_draft {
    restart on draft.current

    await draft.check()
  }

  <div class="editor">
    <TitleAndWidth/>
    <Board plan={draft.current} on.choose={draft.apply(:use(@tool, value))}/>
    <p class="guidance" class.refused={draft.refusal is not none} role="status">
      if draft.refusal is some(reason) {
        "Not changed. {narration.of_refusal(reason)}"
      } else {
        {@tool.help}
      }
    </p>
    <Toolbox tool={edit @tool}/>
    <p class="finding" class.unfit={draft.verdict is some(:unfit(_))} role="status">
      if draft.verdict is some(verdict) { {narration.of_verdict(verdict)} } else { "Checking…" }
      if draft.has_failed_to_save { " The draft isn't saved." }
    </p>
    <div id="actions" class="row" tabindex="-1">
      <button
        disabled={not draft.can_undo}
        on.click={
          draft.take_back()
          if not draft.can_undo { Window.focus("actions") }
        }
      >
        "Undo"
      </button>
      <button on.click={draft.copy_current_night()}>"Copy the current night"</button>
      <button
        class="primary"
        disabled={draft.verdict is not some(:fit(_))}
        on.click={if draft.verdict is some(:fit(fit)) { on.play(fit) }}
      >
        "Play"
      </button>
    </div>
  </div>
}

pub fn press(event: KeyEvent) {
  if keys.is_undo(event) { draft.take_back() }
}

view TitleAndWidth() {
  <div class="title-and-width">
    <label>
      "Title"
      <input
        dir="auto"
        autocomplete="off"
        value={shown_title(draft.current.title)}
        on.input={draft.apply(:retitle(value))}
        on.blur={draft.stop_typing()}
      />
    </label>
    <button aria-label="Narrower" on.click={draft.apply(:widen(-1))}>
      <Icon name={icons.minus}/>
    </button>
    <output>"{draft.current.bed.width} wide"</output>
    <button aria-label="Wider" on.click={draft.apply(:widen(1))}><Icon name={icons.plus}/></button>
  </div>
}

view Toolbox(edit tool: Tool) {
  <div class="toolbox" role="radiogroup" aria-label="Tools">
    for choice in Tool.all {
      <label>
        <input
          type="radio"
          name="tool"
          checked={@tool == choice}
          on.change={
            @tool = choice
            draft.dismiss_refusal()
          }
        />
        {choice.label}
      </label>
    }
  </div>
}
