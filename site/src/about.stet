import widgets/dialog
import widgets/shortcuts
import ./commands { listed_shortcuts }

pub view About(on.close) {
  <dialog.Dialog aria-label="How to read this map" on.close={on.close()}>
    <h2>"How to read this map"</h2>
    <p>
      "Every bead is a note. Left to right is time, and higher up is higher in pitch. A bead lights "
      "as it sounds, through however many layers of glass. The band holds its breath whenever "
      "part of the map is in the air."
    </p>
    <ul class="legend">
      <li><span class="voice-road" aria-hidden="true">"● "</span>"Road: reed"</li>
      <li><span class="voice-river" aria-hidden="true">"◆ "</span>"River: glass harp"</li>
      <li><span class="voice-railway" aria-hidden="true">"■ "</span>"Railway: bass"</li>
    </ul>
    <p>
      "If you think you can do better, drag one part of the map onto another, or use the buttons. "
      "To choose a crease with the keys, type how many panels to fold over, and then an arrow. "
      "The hands will wait until you turn Self-playing back on."
    </p>
    <shortcuts.Sheet commands={listed_shortcuts}/>
    <footer><button on.click={on.close()}>"Close"</button></footer>
  </dialog.Dialog>
}
