import widgets/dialog
import widgets/toasts
import ./keys
import ./views/bench { Bench }
import ./views/dock { Dock }
import ./views/field_notes { Suggestion }
import ./views/stage { Stage }
import ./views/trail { Trail }

view Page() {
  <main class="dark" on.keydown={keys.press(event)}>
    <div class="eyepiece">
      <Stage/>
      <Trail/>
      <Suggestion/>
      <Dock/>
    </div>
    <Bench/>
    <toasts.ToastList/>
    <dialog.ConfirmDialog/>
  </main>
}
