// Everything that lives on the GPU, and the order in which it's drawn. It can all be made again
// from the session, so nothing is lost if the browser takes the GPU away.
import browser
import graphics as g
import ../session { Session }
import ./camera { Camera }
import ./ground
import ./pen { Sheet }
import ./terrain { Terrain }

pub type Scene { terrain: Terrain }

pub fn Scene.new() -> Scene { Scene { terrain: Terrain() } }

pub fn Scene.draw(edit self, canvas: HTMLCanvasElement, session: Session, camera: Camera) {
  frame = g.Frame.new(canvas)
  sheet = Sheet {
    time: session.time(),
    seconds: F32(session.seconds),
    pixel: camera.bounds().size.y / F32(frame.height),
    point: camera.km_per_pixel(),
    zoom: camera.zoom,
  }

  frame.render_to_screen(pen.paper, (edit pass) => {
    pass.camera = camera.bounds()
    @draw_map(edit pass, sheet)
  })
}

fn Scene.draw_map(self, edit pass: g.RenderPass, sheet: Sheet) {
  terrain = @terrain
  pass.fill(pixel => ground.color_at(pixel.position_2d(), terrain.at(pixel.position_2d()), sheet))
}
