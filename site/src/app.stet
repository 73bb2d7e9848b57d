import icons { Icon }
import ./playback
import ./sound/speaker { Speaker }
import ./sound/web_audio { WebAudio }
import ./stage { Stage }

with Speaker = WebAudio {}

view Page() {
  <main class="dark">
    <header><h1>"Road Map in a Gale"</h1></header>
    <div class="stage"><Stage/></div>
    <footer>
      <button class="primary" on.click={playback.toggle()}>
        if playback.is_playing {
          <Icon name={icons.pause}/>"Pause"
        } else {
          <Icon name={icons.play}/>"Play"
        }
      </button>
      <input
        type="range"
        aria-label="Volume"
        min="0"
        max="100"
        value={playback.volume_percent}
        on.input={playback.set_volume(value)}
      />
    </footer>
  </main>
}
