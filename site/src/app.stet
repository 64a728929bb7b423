import ./stage { Stage }

view Page() {
  <main class="tablao dark">
    <header><h1>"Catch My Heels"</h1></header>
    <Stage/>
  </main>
}
