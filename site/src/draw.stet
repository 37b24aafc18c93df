// The first screen, with the tools, the board and the maze that it makes.
import icons { Icon }
import ./easel { Easel }
import ./keys
import ./preview { Preview }
import ./rules/design { board }
import ./rules/paths
import ./rules/pictures { Picture }
import ./rules/tools { Tool }
import ./shield { Shield }
import ./studio

pub view DrawScreen() {
  <div class="workbench">
    <Toolbox/>
    <section class="panel" aria-label="Your picture">
      <header>
        <h2>"Your picture"</h2>
        <button
          class="ghost icon"
          aria-label="Undo"
          data-tip="Undo"
          disabled={not studio.can_undo}
          on.click={studio.step_back()}
        >
          <Icon name={icons.undo_2}/>
        </button>
        <button
          class="ghost icon"
          aria-label="Redo"
          data-tip="Redo"
          disabled={not studio.can_redo}
          on.click={studio.step_forward()}
        >
          <Icon name={icons.redo_2}/>
        </button>
        <button class="ghost" on.click={studio.clear()}><Icon name={icons.file}/>"Clear"</button>
      </header>
      <div class="drawing-card"><Easel/></div>
      <p class="hint">{studio.tool.hint}</p>
      <Legend/>
      <Gallery/>
    </section>
    <Preview/>
  </div>
  <Shield/>
}

fn tool_icon(tool: Tool) -> icons.Drawing {
  match tool {
    :paint => icons.paintbrush
    :erase => icons.eraser
    :fill => icons.paint_bucket
    :harder => icons.tornado
    :easier => icons.feather
    :entrance => icons.log_in
    :exit => icons.log_out
  }
}

view Toolbox() {
  <div class="toolbox" role="group" aria-label="Tools">
    for tool in Tool.all {
      <button
        class="plain tool-{tool.name}"
        aria-pressed={tool == studio.tool}
        aria-keyshortcuts={keys.key_for(tool)}
        on.click={studio.pick(tool)}
      >
        <Icon name={tool_icon(tool)}/>
        {tool.label}
      </button>
    }
    <button
      class="plain mirror"
      aria-pressed={studio.is_mirrored}
      data-tip="Draw on both sides at once"
      data-tip-keys="M"
      on.click={studio.toggle_mirror()}
    >
      <Icon name={icons.flip_vertical_2}/>
      "Mirror"
    </button>
  </div>
}

view Legend() {
  <ul class="legend" aria-label="Key">
    <li><span class="swatch approaches"></span>"Way in and out"</li>
    <li><span class="swatch links"></span>"Link between parts"</li>
    <li><span class="swatch hard"></span>"Harder"</li>
  </ul>
}

view Gallery() {
  <div class="gallery" role="group" aria-label="Pictures to start from">
    <span>"Or start from"</span>
    for picture in Picture.all {
      <button
        class="plain"
        aria-label={picture.label}
        data-tip={picture.label}
        on.click={studio.open_picture(picture)}
      >
        <svg viewBox="0 0 {board.side} {board.side}" aria-hidden="true">
          <path d={paths.squares(board, picture.design().painted_squares())}/>
        </svg>
      </button>
    }
  </div>
}
