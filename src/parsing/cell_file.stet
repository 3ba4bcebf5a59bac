// Reads a cell file, which is JSON. A name that's unknown or repeated is an error, since skipping
// it could lose a volume or leave one in the wrong place.
pub module

import json { Json }
import vectors { vec3 }
import model/cell { Cell, Tool, Volume }
import model/solids { Solid }
import ./numbers { is_in_range }

type Margin = F64 where it >= 0.0 and is_in_range(it), "must be from 0 to 1000000"
type Length = F64 where it > 0.0 and is_in_range(it), "must be above 0, and at most 1000000"

type Sides = [F64; 3]
  where it.all(side => side > 0.0 and is_in_range(side)),
    "must each be above 0, and at most 1000000"

type Triple = [F64; 3] where it.all(is_in_range), "must each be from -1000000 to 1000000"
const zeros: Triple = [0.0; 3]

type VolumeName = Text where not it.is_blank(), "can't be blank"

// A runbook has to be able to name the tool.
type ToolName = Text
  where not it.is_empty() and not it.bytes.any(byte => byte.is_space() or byte == '#'),
    "must be one word, without #"

type Parts = List<SolidEntry> where not it.is_empty(), "must have at least one shape"

data CellFile {
  margin: Margin,
  volumes: Map<VolumeName, SolidEntry>,
  tools: Map<ToolName, ToolEntry>,
}

data ToolEntry { mount: PoseEntry, parts: Parts, tip: PoseEntry? }
data PoseEntry { at: Triple, rpy: Triple = zeros }

type SolidEntry = box(BoxEntry) | cylinder(CylinderEntry) | sphere(SphereEntry)
data BoxEntry { size: Sides, at: Triple, rpy: Triple = zeros }
data CylinderEntry { radius: Length, length: Length, at: Triple, rpy: Triple = zeros }
data SphereEntry { radius: Length, at: Triple }

CellFile is Json
ToolEntry is Json { null_is_none = false }
SolidEntry is Json { tag = :member("shape") }

pub fn parse(source: [u8]) -> Cell fails json.Error {
  // The cell has all that the JSON has, and nothing else.
  claim if succeeds {
    json.decode_strict<CellFile>(source, accepts_non_finite: false) returns entries
      and is_cell_of(entries, result)
  }

  claim if succeeds { result.has_distinct_names() }

  // Once the JSON is decoded, the cell is refused just when it has no volume.
  claim succeeds
    == (json.decode_strict<CellFile>(source, accepts_non_finite: false) returns entries
      and entries.volumes.size >= 1)

  file = json.decode_strict<CellFile>(source, accepts_non_finite: false)

  // A `where` on the field would run before the rest is read, and so would say this of a file whose
  // volumes are misplaced, or under a second "volumes".
  if file.volumes.is_empty() {
    fail json.Error { path: "volumes", reason: "must have at least one keep-out volume" }
  }

  Cell {
    margin: file.margin,
    volumes: file.volumes.map((name, entry) => Volume { name, solid: entry.solid() }),
    tools: file.tools.map((name, entry) => Tool {
      name,
      mount: solids.pose(entry.mount.at, entry.mount.rpy),
      parts: entry.parts.map(part => part.solid()),
      tip: entry.tip.map(tip => solids.pose(tip.at, tip.rpy)),
    }),
  }
}

fn SolidEntry.solid(self) -> Solid {
  match self {
    :box(box) => Solid { shape: :box(solids.vector(box.size)), pose: solids.pose(box.at, box.rpy) }
    :cylinder(cylinder) => Solid {
      shape: :cylinder(cylinder.radius, cylinder.length),
      pose: solids.pose(cylinder.at, cylinder.rpy),
    }
    :sphere(sphere) => Solid { shape: :sphere(sphere.radius), pose: solids.pose(sphere.at) }
  }
}

spec fn is_cell_of(file: CellFile, cell: Cell) -> Bool {
  identical(cell.margin, file.margin)
    and cell.volumes.size == file.volumes.size
    and cell.tools.size == file.tools.size
    and (every index, entry in file.volumes.entry_list() {
      cell.volumes[index].name == entry.key and is_solid_of(entry.value, cell.volumes[index].solid)
    })
    and every index, entry in file.tools.entry_list() {
      cell.tools[index].name == entry.key and is_tool_of(entry.value, cell.tools[index])
    }
}

spec fn is_tool_of(entry: ToolEntry, tool: Tool) -> Bool {
  identical(tool.mount, solids.pose(entry.mount.at, entry.mount.rpy))
    and (if entry.tip is some(given) {
      tool.tip is some(tip) and identical(tip, solids.pose(given.at, given.rpy))
    } else {
      tool.tip is none
    })
    and tool.parts.size == entry.parts.size
    and every index, part in entry.parts { is_solid_of(part, tool.parts[index]) }
}

spec fn is_solid_of(entry: SolidEntry, solid: Solid) -> Bool {
  match entry {
    :box(box) => solid.shape is :box(size)
      and identical(size, vec3(box.size[0], box.size[1], box.size[2]))
      and identical(solid.pose, solids.pose(box.at, box.rpy))
    :cylinder(cylinder) => solid.shape is :cylinder(radius, length)
      and identical((radius, length), (cylinder.radius, cylinder.length))
      and identical(solid.pose, solids.pose(cylinder.at, cylinder.rpy))
    :sphere(sphere) => solid.shape is :sphere(radius)
      and identical(radius, sphere.radius)
      and identical(solid.pose, solids.pose(sphere.at))
  }
}
