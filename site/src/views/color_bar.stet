// The color that's being painted with, and others to choose.
import ../rules/colors { Color }
import ../state/tools
import ../state/work
import ./swatch { Swatch }

const most_scene_colors = 48

const stock_colors: List<Color> = [
  0x000000, 0x555555, 0xaaaaaa, 0xffffff, 0xb8324f, 0xff99bb, 0x8b5220,
  0xff9933, 0xffee55, 0xf7d7b0, 0x1e7d32, 0x77dd44, 0x2244cc, 0x66ccff,
]

pub view ColorBar() {
  live used = colors.by_use(work.project.scene.items)

  // They're put in order by hue, so that they don't jump about as they're painted with.
  live shown = @used.first_items(most_scene_colors).sorted_by(colors.rainbow_order)

  <div class="color-bar">
    <label class="current">
      <input
        type="color"
        aria-label="Paint color"
        value={colors.to_hex(tools.color)}
        on.input={if colors.from_hex(value) is some(color) { tools.set_color(color) }}
      />
      <code>{colors.to_hex(tools.color)}</code>
    </label>
    <ColorGroup title="{@used.size.with_commas()} in the scene" choices={@shown} class="in-scene"/>
    <ColorGroup title="More colors" choices={stock_colors} class="stock"/>
  </div>
}

view ColorGroup(title: Str, choices: [Color], ...div) {
  <div role="group" aria-label={title} ...>
    <p class="note">{title}</p>
    <div class="choices">
      for color in choices {
        <button
          class="plain"
          aria-pressed={tools.color == color}
          data-tip={colors.to_hex(color)}
          on.click={tools.set_color(color)}
        >
          <Swatch color={color}/>
        </button>
      }
    </div>
  </div>
}
