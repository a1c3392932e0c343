import icons { Icon }
import widgets/dialog
import widgets/shortcuts
import ../keys

pub view Help() {
  var is_open = false

  <button class="ghost icon" aria-label="How it works" on.click={@is_open = true}>
    <Icon name={icons.circle_question_mark}/>
  </button>
  if @is_open {
    <dialog.Dialog class="help" aria-label="How it works" on.close={@is_open = false}>
      // The focus would otherwise go to the last button, and scroll a short window past the top.
      <h2 tabindex="-1" autofocus>"Three generations in one globe"</h2>
      <p>
        "Volvox is a rolling ball of pond cells that grows its young inside itself. Light shines"
        " through them all. Food reaches the unborn only through their mother."
      </p>
      <ul>
        <li class="of-granddaughter">
          <b>"Dim and rich"</b> " gives the granddaughters more buds."
        </li>
        <li class="of-daughter"><b>"Bright and rich"</b> " makes the daughters larger."</li>
        <li class="of-swimmer"><b>"Bright and lean"</b> " makes the mother a stronger swimmer."</li>
      </ul>
      <p>
        "When the daughters outgrow their room, the mother opens. Everyone moves out by a generation,"
        " each bud becomes a granddaughter, and what was formed is fixed for life. In a crowded drop,"
        " those furthest from the lamp swim away."
      </p>
      <p>
        "Drag to move the lamp, tap the water to feed, and tap a globe, scroll or pinch to zoom."
        " The drop waits for you between visits."
      </p>
      <p>
        "Time stands still in a jar. Keep a mother there with all her unborn, and put her back later,"
        " in this drop or a fresh one, from which she’ll never swim away. Set “Keep her at” on her"
        " card, and she’s kept for you when she’s that full, even in a hurry."
      </p>
      <shortcuts.Sheet class="keys" commands={keys.commands}/>
      <button class="primary" on.click={@is_open = false}>"Back to the drop"</button>
    </dialog.Dialog>
  }
}
