import icons { Icon }
import ./playback
import ./stage { Stage }

view Page() {
  <main class="dark">
    <header><h1>"Road Map in a Gale"</h1></header>
    <div class="stage"><Stage/></div>
    <footer>
      <button class="primary" on.click={playback.toggle()}>
        if playback.is_playing {
          <Icon name={icons.pause}/>"Pause"
        } else {
          <Icon name={icons.play}/>"Play"
        }
      </button>
    </footer>
  </main>
}
