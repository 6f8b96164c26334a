// The palettes that the scene's colors were grouped into.
import ../rules/fit { Fit }
import ../rules/tileset { Palette }
import ../state/analysis
import ../state/focus
import ./swatch { Swatch }

pub view Palettes(fit: Fit) {
  used = fit.tileset.palettes.count(palette => not palette.colors().is_empty())

  <section class.stale={not analysis.is_current}>
    <h2>"Palettes" <small>"{used} of {fit.limits.palettes} in use"</small></h2>
    <ol class="palettes" class.long={fit.limits.colors > 5} on.pointerleave={focus.look_away()}>
      for number, palette in fit.tileset.palettes key number {
        <PaletteRow number={number} palette={palette}/>
      }
    </ol>
  </section>
}

view PaletteRow(number: Size, palette: Palette) {
  <li
    class.linked={focus.palette == number}
    tabindex="0"
    on.pointerenter={focus.point_at(:palette(number))}
    on.focus={focus.point_at(:palette(number))}
    on.blur={focus.look_away()}
  >
    <span class="number">"{number}"</span>
    for index, entry in palette.entries key index {
      if entry is some(color) { <Swatch color={color}/> } else { <span class="unused"></span> }
    }
  </li>
}
