// The screen that sets up the printing of the board's maze.
import ./heading { HeadingField }
import ./paper { LooseSides, PrintPreview }
import ./printing { Pages, PrintButton, WhatToPrint }
import ./rules/puzzle { Puzzle }

var pages = Pages.both

// The board's maze takes the same paper as a booklet of one. Any number will do, since none is
// printed.
live booklet = @pages.booklet_of([1])

pub view PrintScreen(puzzle: Puzzle) {
  <div class="print-room">
    <form on.submit={Window.print()}>
      <h2>"Put it on paper"</h2>
      <label>
        "Heading"
        <HeadingField text={heading.typed} on.retype={heading.retype(value)}/>
        <small>"Don’t give the picture away!"</small>
      </label>
      <WhatToPrint chosen={@pages} on.choose={@pages = value}/>
      <PrintButton booklet={@booklet} is_two_sided={false}/>
    </form>
    <PrintPreview><ChosenSides puzzle={puzzle}/></PrintPreview>
  </div>
}

// The browser's own Print gives these too, from the other screens.
pub view ChosenSides(puzzle: Puzzle) {
  <LooseSides puzzle={puzzle} title={heading.as_printed(heading.typed)} shown={@pages}/>
}
