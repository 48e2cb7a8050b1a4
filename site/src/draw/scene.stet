// Draws the desert, from the ground up.
import browser
import graphics { Frame }
import shading { Vec2, black }
import ../camera { Camera }
import ../sim/desert { Desert }
import ./fans
import ./ground
import ./grouse
import ./leavers
import ./light { Light }
import ./marks
import ./nests
import ./rain
import ./raptor
import ./scrub
import ./spotlight
import ./water

// `between` is how far the clock has gone toward the next tick, from 0 to 1.
pub fn draw(
  canvas: HTMLCanvasElement,
  desert: Desert,
  between: F32,
  camera: Camera,
  followed: Size?,
  marks_broods: Bool,
) {
  view = camera.view()
  var frame = Frame.new(canvas)
  light = Light(desert.tick, between, view.size.y / F32(frame.height))
  traced = fans.trace(edit frame, desert, between, view, light)

  frame.render_to_screen(black, (edit pass) => {
    pass.camera = view
    pass.fill(pixel => ground.color_at(pixel.position_2d(), light) * vignette(pixel.uv))
    fans.draw(edit pass, traced, if marks_broods { 0.2 } else { 1 }, light)
    nests.draw(edit pass, desert, between, light)
    water.draw(edit pass, desert.pools, light)
    scrub.draw(edit pass, desert.pools, light)
    rain.draw(edit pass, desert.pools, light)
    if desert.cloud is some(cloud) { rain.draw_cloud(edit pass, cloud, between, light) }
    if followed is some(id) { spotlight.draw(edit pass, desert.birds[id], between, light) }
    grouse.draw(edit pass, desert, between, light)
    if marks_broods { marks.draw(edit pass, desert, camera.pixel(), light) }
    leavers.draw(edit pass, desert, light)
    raptor.draw(edit pass, desert.falcon, between, light)
  })
}

// Darkens the ground toward the window's corners.
fn vignette(uv: Vec2) -> F32 { 1 - 0.7 * (uv - 0.5).length_squared() }
