import widgets/dialog
import widgets/toasts
import ./views/bench { Bench }
import ./views/dock { Dock }
import ./views/field_notes { Suggestion }
import ./views/stage { Stage }
import ./views/trail { Trail }

view Page() {
  <main class="dark">
    <div class="eyepiece">
      <Stage/>
      <Trail/>
      <Suggestion/>
      <Dock/>
    </div>
    <Bench/>
    <toasts.ToastList/>
    <dialog.ConfirmDialog/>
  </main>
}
