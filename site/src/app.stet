import ./views/bench { Bench }
import ./views/dock { Dock }
import ./views/stage { Stage }
import ./views/trail { Trail }

view Page() {
  <main class="dark">
    <div class="eyepiece">
      <Stage/>
      <Trail/>
      <Dock/>
    </div>
    <Bench/>
  </main>
}
