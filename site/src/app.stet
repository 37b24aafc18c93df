import ./draw { DrawScreen }

view Page() {
  <main>
    <h1>"Hidden Picture Maze"</h1>
    <DrawScreen/>
  </main>
}
