const upright = Spot { row: 0, root: vec2(50, 60), base: vec2(50, 50), tilt: 0, scale: 1 }

// The side of the tube that she's on, halfway through the first and the second half of a visit.
fn sides_during(visit: Visit) -> List<Side> {
  moments: List<F32> = [0.25, 0.75]
  moments.map(progress => if perch(visit, progress, upright, 12).at.x < 50 {
    Side.left
  } else {
    Side.right
  })
}

expect sides_during(:cut(:left)) == [:left, :left]
expect sides_during(:find(:right, false)) == [:right, :right]
expect sides_during(:find(:right, true)) == [:left, :right]
expect sides_during(:miss(:right)) == [:right, :left]

test "a bee who goes in ends up head down in the mouth of the tube" {
  pose = perch(:enter, 1, upright, 10)
  face = pose.at + direction(pose.pitch) * half_length
  expect abs(face.x - 50) < 0.5 and 50 - 10 * millimeter < face.y < 50 - 7 * millimeter
}
