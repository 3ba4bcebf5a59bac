fn is_near(a: Vector, b: [F64; 3]) -> Bool { (a - vector(b)).length() < 1e-9 }

test "roll, pitch and yaw turn counterclockwise about x, y and z" {
  here = [0.0; 3]
  expect is_near(pose(here, [90.0, 0.0, 0.0]).transform_point(vec3(0.0, 1.0, 0.0)), [0.0, 0.0, 1.0])
  expect is_near(pose(here, [0.0, 90.0, 0.0]).transform_point(vec3(0.0, 0.0, 1.0)), [1.0, 0.0, 0.0])
  expect is_near(pose(here, [0.0, 0.0, 90.0]).transform_point(vec3(1.0, 0.0, 0.0)), [0.0, 1.0, 0.0])
}

test "roll comes first and yaw last, about fixed axes" {
  turned = pose([0.0; 3], [90.0, 90.0, 90.0])
  expect is_near(turned.transform_point(vec3(1.0, 2.0, 3.0)), [3.0, 2.0, -1.0])
}

test "a solid is placed through a frame that's moved and turned" {
  ball = Solid { shape: :sphere(1.0), pose: pose([10.0, 0.0, 0.0]) }
  expect is_near(ball.placed(pose([0.0, 0.0, 5.0], [0.0, 0.0, 90.0])).pose.at, [0.0, 10.0, 5.0])
}

test "the farthest point of each shape" {
  place = pose([100.0, 0.0, 0.0], [0.0, 90.0, 0.0])  // The shape's z axis points along x.
  direction = vec3(1.0, 3.0, -4.0)
  box = Solid { shape: :box(vec3(2.0, 4.0, 6.0)), pose: place }
  cylinder = Solid { shape: :cylinder(5.0, 20.0), pose: place }
  sphere = Solid { shape: :sphere(5.0), pose: place }
  expect is_near(box.farthest_point(direction), [103.0, 2.0, -1.0])
  expect is_near(cylinder.farthest_point(direction), [110.0, 3.0, -4.0])
  expect is_near(sphere.farthest_point(direction), [100.0, 0.0, 0.0])
  expect sphere.shape.padding() == 5.0
}
