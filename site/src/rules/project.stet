// What a person is working on.
import json { Json }
import ./colors { Picture }
import ./limits { Limits }
import ./locks { Locks, unlocked }

// The locks can be far larger than the scene, so the steps of Undo share them.
pub data Project { scene: Picture, limits: Limits, locks: Frozen<Locks> = Frozen.of(unlocked) }
  where locks.tileset.obeys(limits)

Project is Json

// Proofs about the page have to know that some project meets the condition above.
pub spec fn smallest() -> Project {
  Project {
    scene: Picture { width: 1, height: 1, items: [0] },
    limits: Limits { tile_width: 4, tile_height: 4, palettes: 1, colors: 2, slots: 1 },
  }
}
