import ./art/layout
import ./art/scene { Scene }
import ./calendar { nights }
import ./controls { Controls }
import ./game
import ./keys
import ./masthead { Masthead }
import ./narration

view Page() {
  <main class="game light" on.keydown={keys.press(event)}>
    <Masthead/>
    <div class="marquee">
      <h2><span>"Night {game.night_index + 1} "</span>{game.night.title}</h2>
      <p>{game.night.note}</p>
    </div>
    <div class="stage">
      <svg
        class="picture"
        viewBox={layout.view_box(game.night.bed)}
        role="img"
        aria-label={narration.of_picture(game.night.bed, game.position)}
      >
        <Scene bed={game.night.bed} position={game.position}/>
      </svg>
    </div>
    <div class="bedside">
      <p class="news" role="status">{game.news}</p>
      if game.status == :asleep {
        <button on.click={game.open_night((game.night_index + 1) % nights.size)}>
          "Next night"
        </button>
      } else {
        <Controls/>
      }
    </div>
  </main>
}
