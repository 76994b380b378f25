import ./views/stage { Stage }

view Page() {
  <div class="porch dark">
    <header class="beam">
      <h1>"Porch Wind Chimes"</h1>
      <p>"Hang some tubes, fan a breeze, and hear which melodies they favor."</p>
    </header>
    <main>
      <Stage/>
    </main>
  </div>
}
