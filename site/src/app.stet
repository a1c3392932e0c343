import widgets/dialog
import widgets/toasts
import ./keeper/shelving
import ./keys
import ./views/bench { Bench }
import ./views/dock { Dock }
import ./views/field_notes { Suggestion }
import ./views/stage { Stage }
import ./views/trail { Trail }

// The keeper's globes are let go only after a yes.
claim before shelving.draw_fresh_drop(_) { dialog.confirm returned true }
claim before shelving.pour_away(_) { dialog.confirm returned true }

view Page() {
  <main class="dark" on.keydown={keys.press(event)}>
    <div class="eyepiece">
      <Stage/>
      <Trail/>
      <Suggestion/>
      <Dock/>
    </div>
    <Bench/>
    <toasts.ToastList/>
    <dialog.ConfirmDialog/>
  </main>
}
