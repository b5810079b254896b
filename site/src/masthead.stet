import icons { Icon }
import ./art/lettering { Lettering }
import ./dialogs
import ./sound

pub view Masthead() {
  <header class="masthead">
    <h1>
      <svg viewBox="-20 -10 790 82" role="img" aria-label="Who Has the Blanket">
        <Lettering text="WHO"/>
        <g transform="translate(153 0)"><Lettering text="HAS"/></g>
        <g transform="translate(304 0)"><Lettering text="THE"/></g>
        <g class="red" transform="translate(456 0)"><Lettering text="BLANKET"/></g>
      </svg>
    </h1>
    <div class="row">
      <button class="ghost" on.click={dialogs.open(:nights)}>
        <Icon name={icons.moon}/>"Nights"
      </button>
      <button class="ghost" on.click={dialogs.open(:rules)}>
        <Icon name={icons.book_open}/>"Rules"
      </button>
      <button class="ghost" aria-pressed={sound.is_on} on.click={sound.toggle()}>
        <Icon name={if sound.is_on { icons.volume_2 } else { icons.volume_x }}/>"Sound"
      </button>
    </div>
  </header>
}
