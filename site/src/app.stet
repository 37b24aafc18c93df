import ./maze_art { MazeArt }
import ./rules/pictures { Picture }
import ./rules/puzzle { Puzzle }

live shown = Puzzle.of(Picture.cat.design())

view Page() {
  <main class="flow">
    <h1>"Hidden Picture Maze"</h1>
    if @shown is some(puzzle) {
      <div class="columns">
        <MazeArt puzzle={puzzle} trail={[]} id="maze" role="img" aria-label="The maze"/>
        <MazeArt
          puzzle={puzzle}
          trail={puzzle.maze.route}
          id="answer"
          role="img"
          aria-label="The answer"
        />
      </div>
    }
  </main>
}
