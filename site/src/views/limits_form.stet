// The console's limits. Each takes effect as soon as it's entered.
import ../rules/limits { Limits, max_slots }
import ../rules/presets { Preset }
import ../state/work

pub view LimitsForm() {
  live now = work.project.limits
  live preset = Preset.all.first_where(it => it.limits() == @now).map(it => it)

  <section class="limits">
    <h2>"Limits"</h2>
    <select
      aria-label="Console"
      value={@preset}
      on.change={if value is some(chosen) { work.set_limits(chosen.limits()) }}
    >
      <option value="" disabled={true}>"Custom console"</option>
      for choice in Preset.all { <option value={choice.name}>{choice.label}</option> }
    </select>
    <div class="fields">
      <label class="half">
        "Tile width"
        <input
          type="number"
          min="4"
          max="32"
          value={@now.tile_width}
          on.change={work.set_limits(Limits { ..@now, tile_width: value })}
        />
      </label>
      <label class="half">
        "Tile height"
        <input
          type="number"
          min="4"
          max="32"
          value={@now.tile_height}
          on.change={work.set_limits(Limits { ..@now, tile_height: value })}
        />
      </label>
      <label>
        "Palettes"
        <input
          type="number"
          min="1"
          max="16"
          value={@now.palettes}
          on.change={work.set_limits(Limits { ..@now, palettes: value })}
        />
      </label>
      <label>
        "Colors each"
        <input
          type="number"
          min="2"
          max="16"
          value={@now.colors}
          on.change={work.set_limits(Limits { ..@now, colors: value })}
        />
      </label>
      <label>
        "Tile slots"
        <input
          type="number"
          min="1"
          max={max_slots}
          value={@now.slots}
          on.change={work.set_limits(Limits { ..@now, slots: value })}
        />
      </label>
    </div>
    if work.project.scene.width % @now.tile_width != 0
        or work.project.scene.height % @now.tile_height != 0 {
      <p class="note">
        "The last tiles hang over the scene’s edge. Only the pixels inside it count."
      </p>
    }
  </section>
}
