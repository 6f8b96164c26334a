// The palettes that the scene's colors were grouped into.
import icons { Icon }
import ../rules/fit { Fit }
import ../rules/tileset { Palette }
import ../state/analysis
import ../state/focus
import ./swatch { Swatch }

pub view Palettes(fit: Fit) {
  (palettes, locked) = (fit.tileset.palettes, fit.locks.tileset.palettes)
  used = locked.size + palettes[locked.size..].count(palette => not palette.colors().is_empty())
  empty = Palette { entries: List.filled(fit.limits.colors, none) }

  <section class.stale={not analysis.is_current}>
    <h2>"Palettes" <small>"{used} of {fit.limits.palettes} in use"</small></h2>
    <ol
      class="palettes"
      class.long={fit.limits.colors > 5}
      class.has-locks={not locked.is_empty()}
      on.pointerleave={focus.look_away()}
    >
      for number in 0..fit.limits.palettes {
        <PaletteRow
          number={number}
          palette={palettes.get(number) else empty}
          locked={locked.get(number)}
        />
      }
    </ol>
  </section>
}

view PaletteRow(number: Size, palette: Palette, locked: read Palette?) {
  <li
    class.linked={focus.palette == number}
    tabindex="0"
    on.pointerenter={focus.point_at(:palette(number))}
    on.focus={focus.point_at(:palette(number))}
    on.blur={focus.look_away()}
  >
    if locked is not none {
      <span class="lock" role="img" aria-label="Locked"><Icon name={icons.lock}/></span>
    }
    <span class="number">"{number}"</span>
    for index, entry in palette.entries key index {
      if entry is some(color) {
        if locked is some(kept) and kept.color(index) is none {
          <span class="added" data-tip="A new color in a locked palette">
            <Swatch color={color}/>
          </span>
        } else {
          <Swatch color={color}/>
        }
      } else {
        <span class="unused"></span>
      }
    }
  </li>
}
