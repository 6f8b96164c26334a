// The tools, and the settings of the one that's in hand.
import icons { Icon }
import ../rules/colors { Picture }
import ../state/overlays
import ../state/tools { Tool }
import ./pixels { Pixels }

pub view Toolbar() {
  <div class="toolbar">
    <div class="segmented" role="group" aria-label="Tools">
      for tool in Tool.all {
        <button
          aria-label={tool.label}
          data-tip={tool.label}
          data-tip-keys={tool.shortcut.upper_ascii()}
          aria-pressed={tools.tool == tool}
          on.click={tools.choose(tool)}
        >
          <ToolIcon tool={tool}/>
        </button>
      }
    </div>
    if tools.tool is :pencil | :line { <BrushSizes/> }
    if tools.tool is :stamp and tools.held_tile is some(tile) { <HeldTile tile={tile}/> }
    <OverlaySwitches/>
  </div>
}

view ToolIcon(tool: Tool) {
  match tool {
    :pencil => <Icon name={icons.pencil}/>
    :line => <Icon name={icons.slash}/>
    :box => <Icon name={icons.square}/>
    :fill => <Icon name={icons.paint_bucket}/>
    :picker => <Icon name={icons.pipette}/>
    :stamp => <Icon name={icons.stamp}/>
    :pan => <Icon name={icons.hand}/>
  }
}

view BrushSizes() {
  <div class="segmented" role="group" aria-label="Brush size">
    for size in 1..=tools.largest_brush {
      <button
        aria-label="Brush size {size}"
        data-tip={size.with_noun("pixel", "pixels")}
        aria-pressed={tools.brush_size == size}
        on.click={tools.set_brush_size(size)}
      >
        <span class="nib" style.width="{size * 3}px"></span>
      </button>
    }
  </div>
}

view HeldTile(tile: Picture) {
  <div class="held">
    <Pixels picture={tile} role="img" aria-label="The tile to stamp"/>
    <button
      class="ghost icon"
      aria-label="Flip across"
      data-tip="Flip across"
      on.click={tools.flip_tile(:across)}
    >
      <Icon name={icons.flip_vertical_2}/>
    </button>
    <button
      class="ghost icon"
      aria-label="Flip down"
      data-tip="Flip down"
      on.click={tools.flip_tile(:down)}
    >
      <Icon name={icons.flip_horizontal_2}/>
    </button>
    <button class="ghost small" on.click={tools.drop_tile()}>"Pick another"</button>
  </div>
}

view OverlaySwitches() {
  <div class="switches">
    <label>
      <input type="checkbox" checked={overlays.shows_grid} on.change={overlays.toggle_grid()}/>
      "Grid"
    </label>
    <label>
      <input type="checkbox" checked={overlays.shows_marks} on.change={overlays.toggle_marks()}/>
      "Marks"
    </label>
  </div>
}
