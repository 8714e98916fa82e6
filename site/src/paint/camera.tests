import ../layout { headroom_in }

test "the basket, the mat and some of the field upwind fit any window" {
  camera = Camera(each(320.0, 800.0, 2560.0), each(320.0, 900.0))
  expect camera.left < -2.9 and camera.right > 1.9 and camera.top > 3.2 and camera.bottom < -1.2
}

// The tests that read the canvas find their pixels through the camera, so it's pinned down here.
test "in a window of 800 by 600, a meter is 133 pixels, and the ground under the lip is at (480, 438)" {
  camera = Camera(800.0, 600.0, headroom: headroom_in(800, 600))
  expect camera.pixels_per_meter.is_near(133.33, 0.01)
  expect (-camera.left * camera.pixels_per_meter).is_near(480.0, 0.01)
  expect (camera.top * camera.pixels_per_meter).is_near(438.0, 0.01)
}
