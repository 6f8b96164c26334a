// The tiles in their slots, followed by the free slots or by the tiles that got none.
import ../search/report { Report }
import ../search/usage { TileUse }
import ../state/analysis
import ../state/focus
import ../state/tools
import ./pixels { Pixels }

const tiles_in_row = 8

pub view TileSheet(report: Report) {
  slots = report.fit.limits.slots
  shown = max(slots, report.tiles.size)

  // A cell that has no palette has no tile yet.
  merged = report.fit.cells.items.size - report.figures().miscolored.size

  <section class="tile-sheet" class.stale={not analysis.is_current}>
    <h2>
      "Tiles"
      <small>"{merged.with_commas()} merged into {report.slots_needed.with_commas()}"</small>
    </h2>
    <div class="rows" on.pointerleave={focus.look_away()}>
      for row in 0..shown.ceil_div(tiles_in_row) row_height 33 {
        <div class="tile-row">
          for slot in row * tiles_in_row..min((row + 1) * tiles_in_row, shown) {
            if report.tiles.get(slot) is some(use) {
              <TileButton use={use} has_slot={slot < slots}/>
            } else {
              <span
                class="free"
                style.aspect-ratio="{report.fit.limits.tile_width} / {report.fit.limits.tile_height}"
              ></span>
            }
          }
        </div>
      }
    </div>
  </section>
}

view TileButton(use: TileUse, has_slot: Bool) {
  name = if has_slot { "Tile {use.slot}" } else { "Tile with no slot" }
  label = "{name}, used {use.cells.size.with_noun("time", "times")}"

  <button
    class="plain tile"
    class.over={not has_slot}
    class.linked={focus.slot == use.slot}
    aria-label={label}
    data-tip={label}
    on.click={tools.hold_tile(use.picture)}
    on.pointerenter={focus.point_at(:slot(use.slot))}
    on.focus={focus.point_at(:slot(use.slot))}
    on.blur={focus.look_away()}
  >
    <Pixels picture={use.picture} aria-hidden="true"/>
  </button>
}
