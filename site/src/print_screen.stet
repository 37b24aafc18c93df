// The screen that sets up the printing of the board's maze.
import ./heading { HeadingField }
import ./paper { Proofs, Sheets }
import ./printing { Pages, PrintButton }
import ./rules/puzzle { Puzzle }

var pages = Pages.both

pub view PrintScreen(puzzle: Puzzle) {
  <div class="print-room">
    <form on.submit={Window.print()}>
      <h2>"Put it on paper"</h2>
      <label>
        "Heading"
        <HeadingField text={heading.typed} on.retype={heading.retype(value)}/>
        <small>"Don’t give the picture away!"</small>
      </label>
      <fieldset>
        <legend>"What to print"</legend>
        for choice in Pages.all {
          <label>
            <input
              type="radio"
              name="pages"
              checked={choice == @pages}
              on.change={@pages = choice}
            />
            {choice.label}
          </label>
        }
      </fieldset>
      <PrintButton
        sheet_count={if @pages == :both { 2 } else { 1 }}
        setting={if @pages == :both { :one_sided } else { none }}
      />
    </form>
    <Proofs><ChosenSheets puzzle={puzzle}/></Proofs>
  </div>
}

// The browser's own Print gives these too, from the other screens.
pub view ChosenSheets(puzzle: Puzzle) {
  <Sheets puzzle={puzzle} title={heading.as_printed(heading.typed)} shown={@pages}/>
}
