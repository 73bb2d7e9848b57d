// Road Map in a Gale: a tune on a stained-glass map, and two hands that try to put it away.
import icons { Icon }
import widgets/shortcuts
import widgets/tooltips
import ./about { About }
import ./commands
import ./controls { CommandButton, Folds, Tools, Transport }
import ./drawing
import ./inset { Inset }
import ./playback
import ./rules/commentary
import ./sound/speaker { Speaker }
import ./sound/web_audio { WebAudio }
import ./stage { Stage }

with Speaker = WebAudio {}

// Nothing on the page plays or damps a sound, except by performing a cue, revising a voice that's
// drawn or switched, or jumping to another map.
claim never uses Speaker.play except [speaker.perform, speaker.revise]
claim never uses Speaker.erase except [speaker.revise]
claim never uses Speaker.damp_notes except [speaker.perform, speaker.hush]

const invitation = "The road is a tune. Press Play to hear it, and drag the map to fold it."
const apology = "That link is damaged, so here is the plain map."

live caption = if playback.state == :waiting {
  if playback.is_link_damaged { apology } else { invitation }
} else if drawing.is_ready {
  "Click or drag to draw the road."
} else {
  commentary.caption(playback.shown)
}

view Page() {
  var keys = shortcuts.Listener()

  <main
    class="dark"
    on.keydown={if @keys.press(event, commands.all_shortcuts) is some(shortcut) { shortcut.run() }}
  >
    <Masthead/>
    <div class="stage"><Stage/></div>
    <footer>
      <div class="caption">
        <p role="status">{@caption}</p>
        if drawing.is_on { <Tools/> }
      </div>
      <Transport/>
      <Inset/>
      <Folds/>
    </footer>
    <tooltips.Tooltips/>
  </main>
}

view Masthead() {
  var is_explaining = false

  <header>
    <h1>"Road Map " <em>"in a Gale"</em></h1>
    <p class="map-number">"Map No. {playback.shown.number}"</p>
    <CommandButton class="ghost" command={:next_map}>
      <Icon name={icons.skip_forward}/>
    </CommandButton>
    <button class="ghost" on.click={@is_explaining = true}>
      <Icon name={icons.compass}/>"Legend"
    </button>
  </header>
  if @is_explaining { <About on.close={@is_explaining = false}/> }
}
