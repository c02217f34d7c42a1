// The two canvases: a still backdrop, and the canopy that moves in front of it.
import browser
import ./camera { Clearing }
import ./game
import ./paint/backdrop
import ./paint/brush
import ./paint/chameleon
import ./paint/limbs
import ./rules/bending
import ./rules/trip

var clearing = Clearing {}
live placement = camera.fit(game.puzzle, @clearing)

fn measure(element: HTMLElement) {
  box = element.get_bounding_client_rect()
  @clearing = Clearing { left: box.left, top: box.top, width: box.width, height: box.height }
}

task paint_backdrop {
  restart on @placement, @clearing, game.number

  await next_draw()
  canvas = document.element("canvas#backdrop")
  pen = brush.begin(canvas, @placement) else return
  (left, top) = @placement.point_under(0.0, 0.0)
  (right, bottom) = @placement.point_under(F64(canvas.client_width), F64(canvas.client_height))
  backdrop.paint(pen, game.puzzle, game.number, backdrop.Extent { left, top, right, bottom })
}

fn animate(canvas: HTMLCanvasElement) {
  loop {
    now = await Window.next_frame()
    pen = brush.begin(canvas, @placement) else return
    arcs = bending.pose(game.grown, trip.home)
    limbs.paint(pen, game.grown, arcs, game.puzzle.trees, now / 1000.0)
    chameleon.paint(pen, chameleon.Figure { place: arcs[trip.home].end }, now / 1000.0)
  }
}

pub view Stage() {
  <canvas id="backdrop" aria-hidden="true"></canvas>
  <canvas id="canopy" role="img" aria-label="The canopy" on.mount={await animate(element)}></canvas>
  <div class="clearing" on.mount={ResizeObserver(_ => measure(element)).observe(element)}></div>
}
