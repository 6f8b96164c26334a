// The scene, with the marks that are drawn over it.
import extra/zoomable { Zoom, Zoomable }
import ../rules/grid { Point }
import ../search/report { Report }
import ../search/suggestion { Suggestion }
import ../state/advice
import ../state/analysis
import ../state/focus
import ../state/overlays
import ../state/painting
import ../state/tools
import ../state/work
import ./easel { Easel }
import ./outlines
import ./pixels { Pixels }

// Outlining more pixels than this would hide the picture.
const most_outlined_pixels = 1000

pub view Stage() {
  var zoom = Zoom.new()

  live scene = match advice.previewed {
    some(suggestion) if not advice.shows_before => suggestion.repaint.after
    else => painting.scene
  }

  <Zoomable
    label="Scene"
    class="stage"
    fills={true}
    wheel_zooms={true}
    most={16.0}
    zoom={edit @zoom}
  >
    <Easel>
      <Pixels id="scene" picture={@scene} role="img" aria-label="The painted scene"/>
      <Overlay scale={@zoom.scale}/>
    </Easel>
  </Zoomable>
}

view Overlay(scale: F64) {
  live limits = work.project.limits
  live width = work.project.scene.width
  live height = work.project.scene.height

  // This is about one pixel of the screen, so that lines stay fine at any size and zoom.
  live hair = F64(max(@width, @height)) / 600.0 / scale

  <svg viewBox="0 0 {@width} {@height}" style.--hair="{@hair}px" aria-hidden="true">
    if overlays.shows_grid {
      <path class="grid-lines" d={outlines.grid_lines(@width, @height, @limits)}/>
    }
    if not painting.is_painting and advice.previewed is none {
      <path class="linked" d={outlines.cells(focus.linked_cells, @limits)}/>
    }
    if overlays.shows_marks {
      if advice.previewed is some(suggestion) {
        <Changes suggestion={suggestion}/>
      } else if analysis.latest is some(report) {
        <g class.stale={not analysis.is_current}><Marks report={report}/></g>
      }
    }
    if painting.cursor is some(pixel) { <Cursor pixel={pixel}/> }
  </svg>
}

view Marks(report: Report) {
  limits = report.fit.limits
  color_cells = report.flaws.filter(flaw => flaw.problem.is_about_color()).map(flaw => flaw.cell)
  slot_cells = report.flaws.filter(flaw => not flaw.problem.is_about_color()).map(flaw => flaw.cell)
  culprits = report.flaws.flat_map(flaw => flaw.culprits)
  is_crowded = culprits.size > most_outlined_pixels

  <path class="halo" d={outlines.cells(color_cells + slot_cells, limits)}/>
  <path class="marked for-slot" d={outlines.cells(slot_cells, limits)}/>
  <path class="marked for-color" d={outlines.cells(color_cells, limits)}/>
  <path class="culprits" class.crowded={is_crowded} d={outlines.pixels(culprits)}/>
  if not is_crowded {
    <path class="culprit-edges" d={outlines.pixels(culprits)}/>
  }
}

view Changes(suggestion: Suggestion) {
  repaint = suggestion.repaint
  cells = outlines.cells(suggestion.cells, suggestion.limits)

  if repaint.pixel_count() <= most_outlined_pixels {
    <path class="halo" d={cells}/>
    <path class="repainted" d={cells}/>
    <path
      class="changed"
      d={outlines.pixels(repaint.changed.map(i => repaint.before.point_of(i)))}
    />
  }
}

// Outlines what a press would touch.
view Cursor(pixel: Point) {
  limits = work.project.limits
  path = match tools.tool {
    :pencil | :line => outlines.box(tools.brush.corner(pixel), tools.brush_size, tools.brush_size)
    :box | :fill | :picker => outlines.pixels([pixel])
    :stamp => outlines.cells([limits.cell_of(pixel)], limits)
    :pan => ""
  }

  <path class="cursor-edge" d={path}/>
  <path class="cursor" d={path}/>
}
