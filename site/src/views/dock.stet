// The keeper's tools, along the bottom of the eyepiece.
import icons { Icon }
import widgets/tooltips
import ../keeper/clock
import ../keeper/tending
import ../keeper/tools

pub view Dock() {
  live brightness: Int = tending.pond.water.brightness
  live is_plain = tending.pond.water.pinches.is_empty()
  live pause_label = if tending.is_paused { "Resume" } else { "Pause" }

  <div class="tray">
    <div class="dock" role="group" aria-label="Tools">
      <div class="dimmer">
        <Icon name={icons.sun}/>
        <input
          type="range"
          aria-label="Lamp brightness"
          min="0"
          max="100"
          step="5"
          value={@brightness}
          on.keydown={if event.key.starts_with("Arrow") { event.stop_propagation() }}
          on.input={tools.set_brightness(value)}
        />
      </div>
      <button class="feed" aria-label="Add nutrients" on.click={tools.feed_followed()}>
        <Icon name={icons.pipette}/><span class="wide-only">"Add nutrients"</span>
        <span class="narrow-only">"Nutrients"</span>
      </button>
      <button
        class="ghost icon"
        aria-label="Rinse"
        data-tip="Rinse the nutrients away"
        disabled={@is_plain}
        on.click={tools.rinse()}
      >
        <Icon name={icons.droplets}/>
      </button>
      <button
        class="ghost icon"
        aria-label={@pause_label}
        data-tip={@pause_label}
        on.click={tending.toggle_pause()}
      >
        <Icon name={if tending.is_paused { icons.play } else { icons.pause }}/>
      </button>
      <button
        class="ghost icon"
        aria-label="Hurry"
        data-tip="Four times as fast"
        aria-pressed={clock.is_hurried}
        on.click={clock.toggle_hurry()}
      >
        <Icon name={icons.fast_forward}/>
      </button>
      <tooltips.Tooltips/>
    </div>
  </div>
}
