import ./art/lettering { Lettering }

pub view Masthead() {
  <header class="masthead">
    <h1>
      <svg viewBox="-20 -10 790 82" role="img" aria-label="Who Has the Blanket">
        <Lettering text="WHO"/>
        <g transform="translate(153 0)"><Lettering text="HAS"/></g>
        <g transform="translate(304 0)"><Lettering text="THE"/></g>
        <g class="red" transform="translate(456 0)"><Lettering text="BLANKET"/></g>
      </svg>
    </h1>
  </header>
}
