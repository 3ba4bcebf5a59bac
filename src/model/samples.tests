// Small values that several layers' tests build by hand, and a way to compare their poses.
import ./cell { Tool, ToolId }
import ./runbook { Step }
import ./solids { Pose, Solid, pose, vector }

pub fn ball(radius: F64, position: [F64; 3] = [0.0; 3]) -> Solid {
  Solid { shape: :sphere(radius), pose: pose(position) }
}

pub fn tool(name: Str, parts: List<Solid>, mount: Pose = Pose.identity()) -> Tool {
  Tool { name, mount, parts }
}

// Returns a step to a place on the x axis, which also gives the step its number.
pub fn step(
  x: F64,
  yaw: F64 = 0.0,
  attaches: List<ToolId> = [],
  detaches: List<ToolId> = [],
) -> Step {
  Step { number: "{x}", pose: pose([x, 0.0, 0.0], [0.0, 0.0, yaw]), attaches, detaches }
}

// Whether both poses put their origin, and the point a meter along each axis, in the same place.
pub fn is_same_pose(a: Pose, b: Pose, tolerance: F64 = 1e-9) -> Bool {
  [[0.0; 3], [1000.0, 0.0, 0.0], [0.0, 1000.0, 0.0], [0.0, 0.0, 1000.0]].map(vector)
    .all(point => (a.transform_point(point) - b.transform_point(point)).length() < tolerance)
}
