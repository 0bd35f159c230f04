import ./stage { Stage }

view Page() {
  <main class="dark">
    <h1>"The Static Cat"</h1>
    <Stage/>
  </main>
}
