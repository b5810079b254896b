import ./art/layout
import ./art/scene { Scene }
import ./calendar { nights }

var night_index = 0

view Page() {
  night = nights[@night_index]

  <main class="game">
    <h2>{night.title}</h2>
    <svg class="picture" viewBox={layout.view_box(night.bed)} role="img" aria-label="The bed">
      <Scene bed={night.bed} position={night.start}/>
    </svg>
    <button on.click={@night_index = (@night_index + 1) % nights.size}>"Next night"</button>
  </main>
}
