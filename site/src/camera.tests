import shading { vec2 }

fn whole_desert() -> Camera { Camera(Land { size: vec2(1600, 1000) }, vec2(800, 500)) }

test "zooming keeps the place under the pointer where it is" {
  var camera = whole_desert()
  expect camera.place_under(vec2(600, 100)) == vec2(400, -300)
  camera.drag(vec2(600, 100), vec2(600, 100), 4)
  expect camera.place_under(vec2(600, 100)) == vec2(400, -300)
  expect camera.view().size == vec2(400, 250)
}

test "a drag stops at the desert's edge, and zooming out shows all of it again" {
  var camera = whole_desert()
  camera.drag(vec2(400, 250), vec2(9000, 9000), 2)
  expect camera.view().top_left == vec2(-800, -500)
  camera.drag(Vec2.zero(), Vec2.zero(), 0.01)
  expect camera.view() == whole_desert().view()
}

test "a window of another shape still shows the whole desert" {
  var camera = whole_desert()
  camera.resize(vec2(400, 800))
  expect camera.view().size == vec2(1600, 3200)
}
