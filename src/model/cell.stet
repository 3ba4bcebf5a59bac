// What a cell file describes.
pub module

import ./solids { Pose, Solid }

// `margin` is how far each tool has to stay from each volume, in millimeters.
pub data Cell { margin: F64, volumes: List<Volume>, tools: List<Tool> } where margin >= 0.0

pub spec fn Cell.has_distinct_names(self) -> Bool {
  @volumes.all_distinct(volume => volume.name) and @tools.all_distinct(tool => tool.name)
}

// A keep-out volume, placed relative to the cell.
pub data Volume { name: Text, solid: Solid }

// `mount` is relative to the flange, and the parts and the tip are relative to the mount.
pub data Tool { name: Text, mount: Pose, parts: List<Solid>, tip: Pose? = none }
  where not parts.is_empty()

// A position in a cell's list of tools.
pub type ToolId = Size
