// Each thing that goes on one side of a sheet, and the preview and the printout that show them.
import ./heading
import ./keeping
import ./maze_art { MazeArt }
import ./printing { Pages }
import ./rules/puzzle { Puzzle }

// Shows on the screen what would be printed.
pub view PrintPreview(children: view(), are_small: Bool = false) {
  <div class="print-preview" class.many={are_small}>children()</div>
}

// This is all that shows on paper, so the browser's own Print works from any screen.
pub view Printout(children: view()) { <div id="printout">children()</div> }

// A maze that isn't on the shelf has no number, and its answer has a whole side.
pub view LooseSides(puzzle: Puzzle, title: Str, shown: Pages) {
  if shown.has_maze { <MazeSide puzzle={puzzle} title={title}/> }
  if shown.has_answer { <AnswerSide puzzle={puzzle} title={title}/> }
}

// A kept maze has its own heading and its number, whether it's in the booklet or by itself.
pub view KeptMazeSide(number: Int, puzzle: Puzzle) {
  kept = keeping.shelf.get(number) else return

  <MazeSide puzzle={puzzle} title={heading.as_printed(kept.heading)} number={number}/>
}

// A kept maze's number shares the last line, so that it takes no room from the maze. It comes
// first, in a box, where it can't be read as the end of "I found".
view MazeSide(puzzle: Puzzle, title: Str, number: Int? = none) {
  <article class="paper question">
    <h3>{title}</h3>
    <p>
      "Go in at one arrow and find your way out at the other. Color in your path, and a picture appears."
    </p>
    <MazeArt puzzle={puzzle} trail={[]} role="img" aria-label="The maze"/>
    <div class.numbered={number is not none}>
      if number is some(kept_as) { <b class="mark">"Maze {kept_as}"</b> }
      <p class="guess">"I found" <span></span></p>
    </div>
  </article>
}

view AnswerSide(puzzle: Puzzle, title: Str) {
  <article class="paper answer">
    <h3>"The answer"</h3>
    <p>{title}</p>
    <MazeArt puzzle={puzzle} trail={puzzle.maze.route} role="img" aria-label="The answer"/>
  </article>
}

// The back of a booklet's last maze. It has a line on it, since a printer may skip an empty page.
pub view SpacerSide() {
  <article class="paper"><p>"The answers start on the next sheet."</p></article>
}

// A back that nothing is printed on, for the preview.
pub view BareSide() {
  <div class="paper" role="img" aria-label="Nothing is printed here"></div>
}

// Up to four of a booklet's answers, each with its maze's number.
pub view BookletAnswersSide(answers: [(Int, Puzzle)]) {
  <article class="paper answers">
    <h3>"The answers"</h3>
    <div class="quarters">
      for (number, puzzle) in answers key number {
        <figure>
          <figcaption class="mark">"Answer {number}"</figcaption>
          <MazeArt puzzle={puzzle} trail={puzzle.maze.route} role="img" aria-label="The answer"/>
        </figure>
      }
    </div>
  </article>
}
