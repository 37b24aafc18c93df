// The first screen, with the tools, the board and the maze that it makes.
import icons { Icon }
import ./board { Board }
import ./maze_art { MazeArt }
import ./rules/tools { Tool }
import ./studio

pub view DrawScreen() {
  <div class="workbench">
    <Toolbox/>
    <section class="panel" aria-label="Your picture">
      <header>
        <h2>"Your picture"</h2>
        <button
          class="ghost icon"
          aria-label="Undo"
          disabled={not studio.can_undo}
          on.click={studio.step_back()}
        >
          <Icon name={icons.undo_2}/>
        </button>
        <button
          class="ghost icon"
          aria-label="Redo"
          disabled={not studio.can_redo}
          on.click={studio.step_forward()}
        >
          <Icon name={icons.redo_2}/>
        </button>
        <button class="ghost" on.click={studio.clear()}><Icon name={icons.file}/>"Clear"</button>
      </header>
      <div class="sheet"><Board/></div>
      <p class="hint">{studio.tool.hint}</p>
    </section>
    <section class="panel" aria-label="Your maze">
      <header><h2>"Your maze"</h2></header>
      if studio.puzzle is some(puzzle) {
        <div class="sheet">
          <MazeArt
            puzzle={puzzle}
            trail={puzzle.maze.route}
            id="preview"
            role="img"
            aria-label="The maze"
          />
        </div>
      }
    </section>
  </div>
}

fn tool_icon(tool: Tool) -> icons.Drawing {
  match tool {
    :paint => icons.paintbrush
    :erase => icons.eraser
    :fill => icons.paint_bucket
    :harder => icons.tornado
    :easier => icons.feather
    :entrance => icons.log_in
    :exit => icons.log_out
  }
}

view Toolbox() {
  <div class="toolbox" role="group" aria-label="Tools">
    for tool in Tool.all {
      <button
        class="plain tool-{tool.name}"
        aria-pressed={tool == studio.tool}
        on.click={studio.pick(tool)}
      >
        <Icon name={tool_icon(tool)}/>
        {tool.label}
      </button>
    }
    <button
      class="plain mirror"
      aria-pressed={studio.is_mirrored}
      on.click={studio.toggle_mirror()}
    >
      <Icon name={icons.flip_horizontal_2}/>
      "Mirror"
    </button>
  </div>
}
