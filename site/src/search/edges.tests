import ../rules/fit { Fit }
import ../rules/sketches { budget, palette, sketch }

// The tiles that are made for a scene that has no whole cell.
fn made_for(rows: [Str], palettes: [Str]) -> List<Tile> {
  (scene, limits) = (sketch(rows), budget(2, 4, 9))
  bare = Tileset { palettes: palettes.map(palette), tiles: [] }
  tileset = complete(bare, limits.blocks(scene).items, limits)
  expect Fit(scene, limits, tileset).sheet()?.rebuild() == scene
  tileset.tiles
}

test "two cells that each show half a tile share one, however unlike they are" {
  expect made_for(["abab bbba", "aabb baaa"], ["ab"]).map(tile => tile.items)
    == [[0, 1, 0, 1, 0, 0, 1, 1, 1, 0, 0, 0, 1, 1, 1, 0]]
}

test "cells that show more than half share a tile only if they agree where they overlap" {
  expect made_for(["abab bbba", "aabb baaa", "baaa aabb"], ["ab"]).size == 1
  expect made_for(["abab bbba", "aabb baaa", "baaa abab"], ["ab"]).size == 2
}

test "two halves stay apart if no palette could show the tile that they'd make" {
  expect made_for(["abab xyyy", "aabb yxxx"], ["ab__", "__xy"]).size == 2
}

test "whole cells share a tile by way of entries that have the same color" {
  rows = ["aabb xyyy", "aabb xyyy", "aaab xyxy", "aabb xyyy"]
  expect made_for(rows, ["aba", "xyy"]).map(tile => tile.items[..4].list()) == [[0, 2, 1, 1]]
}
