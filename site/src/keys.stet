// The keyboard: what the arrows mean, the drawing screen's shortcuts, and the help that lists them.
import widgets/dialog
import widgets/shortcuts { Command, Keys }
import ./rules/grid { Direction }
import ./rules/tools { Tool }
import ./studio

// With Alt, Control or Command, an arrow is the browser's, which may use it to go back.
pub fn direction_of(event: KeyEvent) -> Direction? {
  if event.alt or event.ctrl or event.meta { return none }
  match event.key {
    "ArrowUp" => :up
    "ArrowRight" => :right
    "ArrowDown" => :down
    "ArrowLeft" => :left
    else => none
  }
}

type Shortcut = pick(Tool) | mirror | shuffle | undo | redo | help

pub fn key_for(tool: Tool) -> Keys { "{Int(tool) + 1}" }

live commands = Tool.all.map(tool => Command {
  id: Shortcut.pick(tool),
  label: tool.label,
  keys: key_for(tool),
})
  + [
    Command { id: Shortcut.mirror, label: "Mirror", keys: "m" },
    Command { id: Shortcut.shuffle, label: "Shuffle", keys: "s" },
    Command { id: Shortcut.undo, label: "Undo", keys: "mod+z" },
    Command { id: Shortcut.redo, label: "Redo", keys: "mod+shift+z" },
    Command { id: Shortcut.help, label: "Help", keys: "?" },
  ]

var listener = shortcuts.Listener()
var is_helping = false

pub fn open_help() {
  // The board won't hear the stroke end once it's covered.
  studio.finish_stroke()
  @is_helping = true
}

pub fn run_shortcut(event: KeyEvent) {
  shortcut = @listener.press(event, @commands) else return
  match shortcut {
    :pick(tool) => studio.pick(tool)
    :mirror => studio.toggle_mirror()
    :shuffle => studio.shuffle()
    :undo => studio.step_back()
    :redo => studio.step_forward()
    :help => open_help()
  }
}

pub view Help() {
  if @is_helping {
    <dialog.Dialog class="help" aria-label="How it works" on.close={@is_helping = false}>
      <h2 tabindex="-1" autofocus>"How it works"</h2>
      <ol>
        <li>
          "Paint a bold shape, and drag the two arrows to where the maze should start and end."
        </li>
        <li>
          "The one route through the maze fills your shape, and only leaves it along the dots. Shuffle for another maze, whose dots may go another way."
        </li>
        <li>
          "Brush Harder over any part. The corridors there twist more, and outside the shape there are more wrong turns."
        </li>
        <li>"Print it, or solve it on the screen."</li>
        <li>"Keep it on the shelf, where you can print several as a booklet."</li>
      </ol>
      <h3>"Keys for drawing"</h3>
      <p>
        "On the board, the arrows move, Space uses the tool, and Shift with an arrow draws a line."
      </p>
      <shortcuts.Sheet commands={@commands}/>
      <footer><button class="primary" on.click={@is_helping = false}>"Got it"</button></footer>
    </dialog.Dialog>
  }
}
