// The tool that's in hand, and what it paints with.
import ../rules/colors { Color, Picture }
import ../rules/drawing { Brush }
import ../rules/grid { Flip, Point }
import ../rules/stroke { Action }
import ./work

pub table Tool | label: Str     | shortcut: Str | hint: Str {
  pencil       | "Pencil"       | "p"           | "Drag to paint. Right-click to pick up a color."
  line         | "Line"         | "l"           | "Drag from one end of the line to the other."
  box          | "Box"          | "b"           | "Drag from one corner of the box to the other."
  fill         | "Fill"         | "f"           | "Click a patch of color to replace it."
  picker       | "Color picker" | "i"           | "Click a pixel to paint with its color."
  stamp        | "Tile stamp"   | "s"           | "Click a tile to pick it up, then stamp it."
  pan          | "Pan"          | "h"           | "Drag to move, and scroll or pinch to zoom."
}

pub const largest_brush = 4

pub var tool = Tool.pencil
pub var color: Color = 0xffd27a
pub var brush_size = 1

var picked_tile: Picture? = none

// A tile that was picked up before the tile size changed is of no use.
pub live held_tile: Picture? = match @picked_tile {
  some(tile)
    if tile.width == work.project.limits.tile_width
      and tile.height == work.project.limits.tile_height => tile
  else => none
}

pub live brush = Brush { color: @color, size: @brush_size }

// What a press would paint, if anything.
pub live action: Action? = match @tool {
  :pencil => :pencil(@brush)
  :line => :line(@brush)
  :box => :box(@color)
  :fill => :fill(@color)
  :stamp => @held_tile.map(tile => Action.stamp(tile))
  :picker | :pan => none
}

pub fn choose(next: Tool) { @tool = next }

pub fn set_brush_size(size: Int) { @brush_size = size }

// Whoever chooses a color means to paint with it.
pub fn set_color(next: Color) {
  @color = next
  if @tool is :picker | :stamp | :pan { @tool = :pencil }
}

pub fn hold_tile(tile: Picture) {
  @picked_tile = tile
  @tool = :stamp
}

pub fn drop_tile() { @picked_tile = none }

pub fn flip_tile(flip: Flip) { @picked_tile = @held_tile?.flipped(flip) }

// Takes the tile at a pixel if the stamp is in hand, and otherwise its color.
pub fn pick_up(pixel: Point) {
  (scene, limits) = (work.project.scene, work.project.limits)
  if not scene.has(pixel.x, pixel.y) { return }
  corner = limits.corner_of(limits.cell_of(pixel))
  if @tool is :stamp {
    // A stamp is always a whole tile, even one from the scene's edge.
    hold_tile(scene.cut(corner.x, corner.y, limits.tile_width, limits.tile_height))
  } else {
    set_color(scene.at(pixel.x, pixel.y))
  }
}
