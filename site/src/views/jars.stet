// The shelf of jars.
import ../keeper

pub view KeepButton() {
  <button class="small" aria-keyshortcuts="J" on.click={keeper.keep_watched()}>"Keep in a jar"</button>
}
