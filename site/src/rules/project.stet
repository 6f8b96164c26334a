// What a person is working on.
import ./colors { Picture }
import ./limits { Limits }

pub data Project { scene: Picture, limits: Limits }
