import icons { Icon }
import ./commands { Command, Switch, Tool }
import ./drawing
import ./playback

pub view Transport() {
  <div class="transport">
    <button class="primary" autofocus on.click={playback.toggle()}>
      if playback.is_playing {
        <Icon name={icons.pause}/>"Pause"
      } else {
        <Icon name={icons.play}/>"Play"
      }
    </button>
    <label>
      <input
        type="checkbox"
        role="switch"
        checked={playback.player.is_self_playing()}
        on.change={playback.set_self_playing(checked)}
      />
      "Self-playing"
    </label>
    <label>
      <input type="checkbox" role="switch" checked={drawing.is_on} on.change={drawing.toggle()}/>
      {Tool.draw.label}
    </label>
    for switch in Switch.all {
      <label class="voice-{switch.voice.name}">
        <input type="checkbox" role="switch" checked={switch.is_on()} on.change={switch.run()}/>
        <span class="beaded">{switch.label}</span>
      </label>
    }
    <div class="volume">
      <Icon name={icons.volume_2}/>
      // The slider keeps its arrow keys, which would otherwise fold the map.
      <input
        type="range"
        aria-label="Volume"
        min="0"
        max="100"
        value={playback.volume_percent}
        on.input={playback.set_volume(value)}
        on.keydown={if event.key.starts_with("Arrow") { event.stop_propagation() }}
      />
    </div>
  </div>
}

pub view Folds() {
  <div class="folds" role="group" aria-label="Fold it yourself">
    <div>
      <Arrow command={:fold_left}><Icon name={icons.arrow_left_to_line}/></Arrow>
      <Arrow command={:fold_down}><Icon name={icons.arrow_down_to_line}/></Arrow>
      <Arrow command={:fold_up}><Icon name={icons.arrow_up_to_line}/></Arrow>
      <Arrow command={:fold_right}><Icon name={icons.arrow_right_to_line}/></Arrow>
    </div>
    <div>
      <CommandButton command={:unfold}><Icon name={icons.undo_2}/></CommandButton>
      <CommandButton command={:open_flat}><Icon name={icons.map}/></CommandButton>
      <CommandButton command={:gust}><Icon name={icons.wind}/></CommandButton>
    </div>
  </div>
}

pub view Tools() {
  <div class="tools" role="group" aria-label="Drawing">
    <b class="pitch" aria-live="polite">{drawing.pitch_name else ""}</b>
    for tool in [Tool.undo, :clear, :restore] {
      <button class="small" disabled={tool.mark() is none} on.click={tool.run()}>
        {tool.label}
      </button>
    }
  </div>
}

pub view CommandButton(command: Command, children: view(), ...button) {
  <button disabled={not command.is_possible()} on.click={command.run()} ...>
    children()
    {command.label}
  </button>
}

view Arrow(command: Command, children: view()) {
  <button
    aria-label={command.label}
    data-tip={command.label}
    disabled={not command.is_possible()}
    on.click={command.run()}
  >
    children()
  </button>
}
