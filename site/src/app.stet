// Road Map in a Gale: a tune on a stained-glass map, and two hands that try to put it away.
import icons { Icon }
import ./inset { Inset }
import ./playback
import ./rules/commentary
import ./sound/speaker { Speaker }
import ./sound/web_audio { WebAudio }
import ./stage { Stage }

with Speaker = WebAudio {}

const invitation = "The road is a tune. Press Play, with the sound on."

view Page() {
  <main class="dark">
    <header><h1>"Road Map " <em>"in a Gale"</em></h1></header>
    <div class="stage"><Stage/></div>
    <footer>
      <p role="status">
        if playback.state == :waiting { {invitation} } else { {commentary.caption(playback.shown)} }
      </p>
      <Transport/>
      <Inset/>
    </footer>
  </main>
}

view Transport() {
  <div class="transport">
    <button class="primary" on.click={playback.toggle()}>
      if playback.is_playing {
        <Icon name={icons.pause}/>"Pause"
      } else {
        <Icon name={icons.play}/>"Play"
      }
    </button>
    <div class="volume">
      <Icon name={icons.volume_2}/>
      <input
        type="range"
        aria-label="Volume"
        min="0"
        max="100"
        value={playback.volume_percent}
        on.input={playback.set_volume(value)}
      />
    </div>
  </div>
}
