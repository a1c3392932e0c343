// The way in, from the whole drop to the followed granddaughter.
import ../keeper/eyepiece
import ../keeper/tending
import ../words/names { name_of }

pub view Trail() {
  live stops: List<Text> = ["Drop"] + tending.pond.line().map(globe => name_of(globe.id))
  live level = eyepiece.camera.level()

  <nav class="trail" aria-label="Zoom">
    for i, name in @stops key i {
      if i > 0 { <span aria-hidden="true">"›"</span> }
      <button class="ghost small" aria-pressed={i == @level} on.click={eyepiece.zoom_to(i)}>
        {name}
      </button>
    }
  </nav>
}
