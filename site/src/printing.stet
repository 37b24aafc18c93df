// The printed sheets, and the screen that sets them up.
import icons { Icon }
import storage
import ./maze_art { MazeArt }
import ./rules/booklet { PrinterSetting }
import ./rules/puzzle { Puzzle }

pub const usual_heading = "What’s hiding in this maze?"

pub table Pages | label: Str                | booklet_label: Str  | has_maze: Bool | has_answer: Bool {
  both          | "The maze and its answer" | "Mazes and answers" | true           | true
  maze          | "Just the maze"           | "Just the mazes"    | true           | false
  answer        | "Just the answer"         | "Just the answers"  | false          | true
}

pub var pages = Pages.both
live saved_heading = storage.slot("heading", "", area: :session)

pub live typed_heading = @saved_heading.value
pub live heading = title_for(@typed_heading)

pub fn title_for(typed: Str) -> Text {
  if typed.is_blank() { usual_heading } else { typed.trim() }
}

pub view PrintScreen(puzzle: Puzzle) {
  <div class="print-room">
    <form on.submit={Window.print()}>
      <h2>"Put it on paper"</h2>
      <label>
        "Heading"
        <HeadingField typed={@typed_heading} on.retype={@saved_heading.set(value)}/>
        <small>"Don’t give the picture away!"</small>
      </label>
      <fieldset>
        <legend>"What to print"</legend>
        for choice in Pages.all {
          <label>
            <input
              type="radio"
              name="pages"
              checked={choice == @pages}
              on.change={@pages = choice}
            />
            {choice.label}
          </label>
        }
      </fieldset>
      <PrintButton
        sheet_count={if @pages == :both { 2 } else { 1 }}
        setting={if @pages == :both { :one_sided } else { none }}
      />
    </form>
    <Proofs><Sheets puzzle={puzzle} title={@heading} shown={@pages}/></Proofs>
  </div>
}

const count_words: List<Text> = ["two", "three", "four", "five", "six", "seven", "eight", "nine"]

table print_label(sheet_count: Int) -> Text {
  0     => "Print the booklet"
  1     => "Print one sheet"
  2..=9 => "Print {count_words[sheet_count - 2]} sheets"
  else  => "Print {sheet_count} sheets"
}

table advice_for(setting: PrinterSetting) -> Str {
  :one_sided => "Choose one-sided printing in the printer’s own dialog, or an answer may come out on the back of a maze."
  :two_sided => "Choose two-sided printing in the printer’s own dialog. This page can’t do that for you."
}

// It submits its form. `setting` is none if it does no harm to leave the printer as it is.
pub view PrintButton(sheet_count: Int, setting: PrinterSetting?) {
  <button
    class="primary"
    disabled={sheet_count == 0}
    aria-describedby={if setting is none { none } else { "printer-advice" }}
  >
    <Icon name={icons.printer}/>
    {print_label(sheet_count)}
  </button>
  if setting is some(needed) { <p id="printer-advice">{advice_for(needed)}</p> }
}

pub view HeadingField(typed: Str, on.retype: Text, ...input) {
  <input maxlength="60" placeholder={usual_heading} value={typed} on.input={on.retype(value)} .../>
}

// Sheets as they're previewed on the screen.
pub view Proofs(children: view(), are_small: Bool = false) {
  <div class="proofs" class.many={are_small}>children()</div>
}

// This is all that shows on paper, so the browser's own Print works from any screen.
pub view Printout(children: view()) { <div id="printout">children()</div> }

pub view Sheets(puzzle: Puzzle, title: Str, shown: Pages) {
  if shown.has_maze { <MazeSheet puzzle={puzzle} title={title}/> }
  if shown.has_answer {
    <article class="paper answer">
      <h3>"The answer"</h3>
      <p>{title}</p>
      <MazeArt puzzle={puzzle} trail={puzzle.maze.route} role="img" aria-label="The answer"/>
    </article>
  }
}

// A kept maze's number shares the last line, so that it takes no room from the maze. It comes
// first, in a box, where it can't be read as the end of "I found".
pub view MazeSheet(puzzle: Puzzle, title: Str, number: Int? = none) {
  <article class="paper question">
    <h3>{title}</h3>
    <p>
      "Go in at one arrow and find your way out at the other. Color in your path, and a picture appears."
    </p>
    <MazeArt puzzle={puzzle} trail={[]} role="img" aria-label="The maze"/>
    <div class.numbered={number is not none}>
      if number is some(kept_as) { <b class="mark">"Maze {kept_as}"</b> }
      <p class="guess">"I found" <span></span></p>
    </div>
  </article>
}

// The back of a booklet's last maze. It has a line on it, since a printer may skip an empty page.
pub view SpacerSheet() {
  <article class="paper"><p>"The answers start on the next sheet."</p></article>
}

// A back that nothing is printed on, for the preview.
pub view BareSheet() {
  <div class="paper" role="img" aria-label="Nothing is printed here"></div>
}

// Up to four of a booklet's answers, each with its maze's number.
pub view AnswerSheet(answers: [(Int, Puzzle)]) {
  <article class="paper answers">
    <h3>"The answers"</h3>
    <div class="quarters">
      for (number, puzzle) in answers key number {
        <figure>
          <figcaption class="mark">"Answer {number}"</figcaption>
          <MazeArt puzzle={puzzle} trail={puzzle.maze.route} role="img" aria-label="The answer"/>
        </figure>
      }
    </div>
  </article>
}
