// The palettes that the scene's colors were grouped into.
import icons { Icon }
import ../rules/tileset { Palette, all_palettes }
import ../search/report { Report }
import ../state/analysis
import ../state/focus
import ../state/settings
import ./swatch { Swatch }

pub view Palettes(report: Report) {
  fit = report.fit
  (palettes, locked) = (fit.tileset.palettes, fit.locks.tileset.palettes)
  used = locked.size + palettes[locked.size..].count(palette => not palette.colors().is_empty())

  <section class.stale={not analysis.is_current}>
    <h2>"Palettes" <small>"{used} of {fit.limits.palettes} in use"</small></h2>
    <ol
      class="palettes"
      class.long={fit.limits.colors > 5}
      class.has-locks={not locked.is_empty()}
      on.pointerleave={focus.look_away()}
    >
      for number, palette in all_palettes(palettes, fit.limits) key number {
        <PaletteRow number={number} palette={palette} locked={locked.get(number)}/>
      }
    </ol>
    <label>
      <input
        type="checkbox"
        checked={settings.order is :light_to_dark}
        on.change={settings.set_light_to_dark(checked)}
      />
      "Light to dark"
    </label>
    if report.order is :light_to_dark { <Reordering report={report}/> }
  </section>
}

view Reordering(report: Report) {
  (changes, why) = (report.changes, report.why_out_of_order())

  <div class="reordering note" role="status">
    <p>"{changes.reordered_count.with_noun("palette was", "palettes were")} reordered."</p>
    if changes.is_regrouped {
      <p>"To keep the order, the colors are grouped differently."</p>
    }
    if changes.copy_count > 0 {
      <p>
        "That took {changes.copy_count.with_noun("more slot", "more slots")}, to copy shared tiles."
      </p>
    }
    if not why.locks.is_empty() {
      <p class="left">"{out_of_order(why.locks)}, since locked colors can’t move."</p>
    }
    if not why.slots.is_empty() {
      <p class="left">
        "{out_of_order(why.slots)}, since too few slots are free to copy shared tiles."
      </p>
    }
  </div>
}

fn out_of_order(numbers: [Int]) -> Text {
  (others, last) = (numbers[..numbers.size - 1], numbers[numbers.size - 1])
  if others.is_empty() { return "Palette {last} is out of order" }
  "Palettes {others.map(number => "{number}").join(", ")} and {last} are out of order"
}

view PaletteRow(number: Size, palette: Palette, locked: read Palette?) {
  <li
    class.linked={focus.palette == number}
    tabindex="0"
    on.pointerenter={focus.point_at(:palette(number))}
    on.focus={focus.point_at(:palette(number))}
    on.blur={focus.look_away()}
  >
    if locked is not none {
      <span class="lock" role="img" aria-label="Locked"><Icon name={icons.lock}/></span>
    }
    <span class="number">"{number}"</span>
    for index, entry in palette.entries key index {
      if entry is some(color) {
        if locked is some(kept) and kept.color(index) is none {
          <span class="added" data-tip="A new color in a locked palette">
            <Swatch color={color}/>
          </span>
        } else {
          <Swatch color={color}/>
        }
      } else {
        <span class="unused"></span>
      }
    }
  </li>
}
