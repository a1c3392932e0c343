import ./views/stage { Stage }

view Page() {
  <main class="dark">
    <div class="eyepiece"><Stage/></div>
  </main>
}
