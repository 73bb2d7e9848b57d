import widgets/dialog
import widgets/shortcuts
import ./commands { listed_shortcuts, tool_shortcuts }

pub view About(on.close) {
  <dialog.Dialog aria-label="How to read this map" on.close={on.close()}>
    // Close would otherwise take the focus, and scroll the start out of view.
    <h2 tabindex="-1" autofocus>"How to read this map"</h2>
    <p>
      "Every bead is a note. Left to right is time, and higher up is higher in pitch. A bead lights "
      "as it sounds, through however many layers of glass. The band holds its breath whenever "
      "part of the map is in the air."
    </p>
    <ul class="legend">
      <li><span class="voice-road" aria-hidden="true">"● "</span>"Road: reed"</li>
      <li><span class="voice-river" aria-hidden="true">"◆ "</span>"River: glass harp"</li>
      <li><span class="voice-railway" aria-hidden="true">"■ "</span>"Railway: bass"</li>
    </ul>
    <p>
      "If you think you can do better, drag one part of the map onto another, or use the buttons. "
      "To choose a crease with the keys, type how many panels to fold over, and then an arrow. "
      "The hands will wait until you turn Self-playing back on."
    </p>
    <p>
      "The River and Railway switches lay those voices on the map, or take them off, and leave your "
      "folds and your road alone. A gust still blows in one that's missing."
    </p>
    <shortcuts.Sheet commands={listed_shortcuts}/>
    <h3>"Drawing your own road"</h3>
    <p>
      "Turn on Draw, and the map opens flat and loops. Each column holds one note of the road. "
      "Click to put it there, click it again to remove it, or drag to draw a stretch. Clear road "
      "empties the road, and Restore road brings back the composed one. Then fold it, or turn "
      "Self-playing on and let the hands try. While Draw is on, the arrow keys move a cursor."
    </p>
    <shortcuts.Sheet commands={tool_shortcuts}/>
    <h3>"Keeping it in a link"</h3>
    <p>
      "The page's address holds your road. While Self-playing is off, it holds the voices and the "
      "folds too. Bookmark it or send it, and it opens just as the map lies now. If Next map "
      "leaves your drawing behind, the browser's Back returns to it. Each map keeps your road until "
      "the page is reloaded or closed."
    </p>
    <footer><button on.click={on.close()}>"Close"</button></footer>
  </dialog.Dialog>
}
