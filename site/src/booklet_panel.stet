// The part of the shelf's screen that sets up the booklet, and the booklet's sides.
import ./binding
import ./paper { BareSide, BookletAnswersSide, KeptMazeSide, PrintPreview, SpacerSide }
import ./printing { PrintButton, WhatToPrint }
import ./rules/booklet { Side }

pub view BookletPanel() {
  <section id="booklet" aria-label="The booklet">
    <form id="booklet-form" tabindex="-1" on.submit={Window.print()}>
      <h2>"The booklet"</h2>
      <WhatToPrint chosen={binding.pages} is_for_booklet={true} on.choose={binding.choose(value)}/>
      <label>
        <input
          type="checkbox"
          checked={binding.is_two_sided}
          on.change={binding.set_two_sided(checked)}
        />
        "Both sides of the paper"
      </label>
      <PrintButton booklet={binding.booklet} is_two_sided={binding.is_two_sided}/>
      if binding.ticked.is_empty() { <p class="muted">"Tick the mazes that you want in it."</p> }
      for number in binding.left_out {
        <p class="trouble" role="alert">
          "Maze {number} fails its check, so it’s left out with its answer."
        </p>
      }
    </form>
    <PrintPreview are_small={true}>
      if binding.is_two_sided { <TwoSidedSheets/> } else { <BookletSides/> }
    </PrintPreview>
  </section>
}

// This is only for the preview, so its labels never reach the paper.
view TwoSidedSheets() {
  for i, sheet in binding.sheets key i {
    <div class="two-sides">
      <figure>
        <figcaption>"Sheet {i + 1}, front"</figcaption>
        <BookletSide side={sheet.front}/>
      </figure>
      <figure>
        <figcaption>"Sheet {i + 1}, back"</figcaption>
        if sheet.back is some(back) { <BookletSide side={back}/> } else { <BareSide/> }
      </figure>
    </div>
  }
}

pub view BookletSides() {
  for side in binding.sides key side { <BookletSide side={side}/> }
}

view BookletSide(side: Side) {
  match side {
    :maze(number) => if binding.puzzles.get(number) is some(puzzle) {
      <KeptMazeSide number={number} puzzle={puzzle}/>
    }
    :spacer => <SpacerSide/>
    :answers(numbers) => <BookletAnswersSide
      answers={numbers.filter_map(number => (number, try binding.puzzles.get(number)))}
    />
  }
}
