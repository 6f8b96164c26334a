// What a person is working on.
import json { Json }
import ./colors { Picture }
import ./limits { Limits }
import ./locks { Locks, unlocked }

// The locks can be far larger than the scene, so the steps of Undo share them.
pub data Project { scene: Picture, limits: Limits, locks: Frozen<Locks> = Frozen.of(unlocked) }
  where locks.tileset.obeys(limits)

Project is Json
