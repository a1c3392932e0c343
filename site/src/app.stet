import ./views/compass { Compass }
import ./views/dock { Dock }
import ./views/generations { Generations }
import ./views/stage { Stage }
import ./views/trail { Trail }

view Page() {
  <main class="dark">
    <div class="eyepiece">
      <Stage/>
      <Trail/>
      <Dock/>
    </div>
    <aside class="bench">
      <header>
        <h1>"Daughters Inside Daughters"</h1>
        <p>"One afternoon’s care shapes three generations."</p>
      </header>
      <Compass/>
      <Generations/>
    </aside>
  </main>
}
