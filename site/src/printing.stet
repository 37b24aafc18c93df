// The controls that Print and the booklet share.
import icons { Icon }
import ./rules/booklet { Booklet, PrinterSetting, sheets_for }

pub table Pages | label: Str                | booklet_label: Str  | has_maze: Bool | has_answer: Bool {
  both          | "The maze and its answer" | "Mazes and answers" | true           | true
  maze          | "Just the maze"           | "Just the mazes"    | true           | false
  answer        | "Just the answer"         | "Just the answers"  | false          | true
}

pub fn Pages.booklet_of(self, numbers: [Int]) -> Booklet {
  Booklet.of(numbers, @has_maze, @has_answer)
}

pub view WhatToPrint(chosen: Pages, is_for_booklet: Bool = false, on.choose: Pages) {
  <fieldset>
    <legend>"What to print"</legend>
    for choice in Pages.all {
      <label>
        <input
          type="radio"
          name={if is_for_booklet { "booklet-pages" } else { "pages" }}
          checked={choice == chosen}
          on.change={on.choose(choice)}
        />
        if is_for_booklet { {choice.booklet_label} } else { {choice.label} }
      </label>
    }
  </fieldset>
}

const count_words: List<Text> = ["two", "three", "four", "five", "six", "seven", "eight", "nine"]

table print_label(sheet_count: Int) -> Text {
  0     => "Print the booklet"
  1     => "Print one sheet"
  2..=9 => "Print {count_words[sheet_count - 2]} sheets"
  else  => "Print {sheet_count} sheets"
}

table advice_for(setting: PrinterSetting) -> Str {
  :one_sided => "Choose one-sided printing in the printer’s own dialog, or an answer may come out on the back of a maze."
  :two_sided => "Choose two-sided printing in the printer’s own dialog. This page can’t do that for you."
}

// It submits its form. It counts the sheets, and says how to set the printer if that matters.
pub view PrintButton(booklet: Booklet, is_two_sided: Bool) {
  sheet_count = sheets_for(booklet.sides(is_two_sided), is_two_sided).size
  setting = booklet.setting_needed(is_two_sided)

  <button
    class="primary"
    disabled={sheet_count == 0}
    aria-describedby={if setting is none { none } else { "printer-advice" }}
  >
    <Icon name={icons.printer}/>
    {print_label(sheet_count)}
  </button>
  if setting is some(needed) { <p id="printer-advice">{advice_for(needed)}</p> }
}
