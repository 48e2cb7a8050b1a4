// Draws the desert, from the ground up.
import browser
import graphics { Frame }
import shading { Camera2d, black }
import ../sim/desert { Desert }
import ./fans
import ./ground
import ./grouse
import ./light { Light }
import ./nests
import ./raptor
import ./water

// `between` is how far the clock has gone toward the next tick, from 0 to 1.
pub fn draw(canvas: HTMLCanvasElement, desert: Desert, between: F32, view: Camera2d) {
  var frame = Frame.new(canvas)
  light = Light(desert.tick, between, view.size.y / F32(frame.height))
  traced = fans.trace(edit frame, desert, between, view, light)

  frame.render_to_screen(black, (edit pass) => {
    pass.camera = view
    pass.fill(pixel => ground.color_at(pixel.position_2d(), light))
    nests.draw(edit pass, desert, between, light)
    fans.draw(edit pass, traced, light)
    water.draw(edit pass, desert.pools, light)
    grouse.draw(edit pass, desert, between, light)
    raptor.draw(edit pass, desert.falcon, between, light)
  })
}
