// Writes the plain model's cells and places as the program's files give them.
import ./plain_sweep { Body, Cell, Place, Tool, Vector }

// Returns `place` as a runbook gives it, after the word `at` or `by`.
pub fn pose_words(place: Place, word: Str = "at") -> Text {
  rpy = written_rpy(place)
  "{word} {place.at.x} {place.at.y} {place.at.z} rpy {rpy.x} {rpy.y} {rpy.z}"
}

pub fn cell_json(cell: Cell) -> Text {
  volumes = cell.volumes.map((name, volume) => "\"{name}\": {body_json(volume)}").join(", ")
  tools = cell.tools.map((name, tool) => "\"{name}\": {tool_json(tool)}").join(", ")
  "\{\"margin\": {cell.margin}, \"volumes\": \{{volumes}}, \"tools\": \{{tools}}}"
}

fn tool_json(tool: Tool) -> Text {
  (mount, tip) = (place_fields(tool.mount), place_fields(tool.tip))
  parts = tool.parts.map(body_json).join(", ")
  "\{\"mount\": \{{mount}}, \"tip\": \{{tip}}, \"parts\": [{parts}]}"
}

fn body_json(body: Body) -> Text {
  Body { form, half, place } = body
  fields = match form {
    :box => "\"size\": {vector_json(half * 2.0)}, {place_fields(place)}"
    :cylinder => "\"radius\": {half.x}, \"length\": {half.z * 2.0}, {place_fields(place)}"
    :sphere => "\"radius\": {half.x}, \"at\": {vector_json(place.at)}"
  }

  "\{\"shape\": \"{form.name}\", {fields}}"
}

fn place_fields(place: Place) -> Text {
  "\"at\": {vector_json(place.at)}, \"rpy\": {vector_json(written_rpy(place))}"
}

fn vector_json(v: Vector) -> Text { "[{v.x}, {v.y}, {v.z}]" }

fn written_rpy(place: Place) -> Vector { place.rpy else panic("this place was worked out") }
