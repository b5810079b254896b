import ./calendar { nights }
import ./controls { Controls, Report }
import ./game
import ./keys
import ./masthead { Masthead }
import ./stage { Stage }

view Page() {
  <main class="game light" on.keydown={keys.press(event)}>
    <Masthead/>
    <div class="marquee">
      <h2><span>"Night {game.night_index + 1} "</span>{game.night.title}</h2>
      <p>{game.night.note}</p>
    </div>
    <Stage/>
    <div class="bedside">
      <Report/>
      if game.status == :asleep {
        <button on.click={game.open_night((game.night_index + 1) % nights.size)}>
          "Next night"
        </button>
      } else {
        <Controls/>
      }
    </div>
  </main>
}
