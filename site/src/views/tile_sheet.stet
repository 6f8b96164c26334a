// The tiles in their slots, followed by the free slots or by the tiles that got none.
import icons { Icon }
import ../search/report { Report }
import ../search/usage { TileUse }
import ../state/analysis
import ../state/focus
import ../state/tools
import ./pixels { Pixels }

const tiles_in_row = 8

pub view TileSheet(report: Report) {
  slots = report.fit.limits.slots
  shown = max(slots, report.tiles.size)

  // A cell that has no palette has no tile yet.
  merged = report.fit.cells.items.size - report.figures().miscolored.size
  used = report.slots_needed - report.tiles.count(use => use.cells.is_empty())
  locked_count = report.fit.locks.tileset.tiles.size

  <section class="tile-sheet" class.stale={not analysis.is_current}>
    <h2>
      "Tiles"
      <small>"{merged.with_commas()} merged into {used.with_commas()}"</small>
    </h2>
    <div class="rows" on.pointerleave={focus.look_away()}>
      for row in 0..shown.ceil_div(tiles_in_row) row_height 33 {
        <div class="tile-row">
          for slot in row * tiles_in_row..min((row + 1) * tiles_in_row, shown) {
            if report.tiles.get(slot) is some(use) {
              <TileButton use={use} has_slot={slot < slots} is_locked={slot < locked_count}/>
            } else {
              <span
                class="free"
                style.aspect-ratio="{report.fit.limits.tile_width} / {report.fit.limits.tile_height}"
              ></span>
            }
          }
        </div>
      }
    </div>
  </section>
}

view TileButton(use: TileUse, has_slot: Bool, is_locked: Bool) {
  kind = if is_locked { "Locked tile" } else { "Tile" }
  name = if has_slot { "{kind} {use.slot}" } else { "Tile with no slot" }
  note = if use.is_gray { ". No palette can draw it, so it can’t be stamped" } else { "" }
  label = "{name}, used {use.cells.size.with_noun("time", "times")}{note}"

  <button
    class="plain tile"
    class.over={not has_slot}
    class.linked={focus.slot == use.slot}
    aria-label={label}
    aria-disabled={use.is_gray}
    data-tip={label}
    on.click={if not use.is_gray { tools.hold_tile(use.picture) }}
    on.pointerenter={focus.point_at(:slot(use.slot))}
    on.focus={focus.point_at(:slot(use.slot))}
    on.blur={focus.look_away()}
  >
    <Pixels picture={use.picture} aria-hidden="true"/>
    if is_locked { <span class="lock"><Icon name={icons.lock}/></span> }
  </button>
}
