// What a person is working on.
import json { Json }
import ./colors { Picture }
import ./limits { Limits }

pub data Project { scene: Picture, limits: Limits }
Project is Json
