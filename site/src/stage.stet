// The two canvases, which are a still backdrop and the canopy that moves in front of it, and the
// clearing between the panels.
import browser
import extra/zoomable/buttons
import ./area { Area }
import ./camera { Clearing }
import ./game
import ./hand
import ./keyboard
import ./lens
import ./maker
import ./notice_board { NoticeBoard }
import ./outing
import ./paint/backdrop
import ./paint/brush
import ./pointer
import ./scene

fn measure(element: HTMLElement) {
  box = element.get_bounding_client_rect()
  lens.resize(Clearing { left: box.left, top: box.top, width: box.width, height: box.height })
}

fn area_of(element: Element) -> Area {
  box = element.get_bounding_client_rect()
  Area { left: box.left, top: box.top, right: box.right, bottom: box.bottom }
}

// A panel can move without being resized, so they're measured in each frame.
fn measure_panels(canvas: HTMLCanvasElement) {
  panels = document.query_selector_all(".panel, .message, .clearing > *").map(it => area_of(it))
  scene.set_bounds(area_of(canvas), panels.filter(panel => panel.top < panel.bottom))
}

// My groves all have the first grove's sky and hills.
live scenery: Size = if game.own is none { game.number } else { 0 }

task paint_backdrop {
  restart on lens.placement, lens.clearing, @scenery, game.puzzle.trees

  await next_draw()
  canvas = document.element("canvas#backdrop")
  pen = brush.begin(canvas, lens.placement) else return
  (left, top) = lens.placement.point_under(0.0, 0.0)
  (right, bottom) = lens.placement.point_under(F64(canvas.client_width), F64(canvas.client_height))
  backdrop.paint(pen, game.puzzle, @scenery, backdrop.Extent { left, top, right, bottom })
}

fn animate(canvas: HTMLCanvasElement) {
  var last_frame = await Window.next_frame()
  loop {
    now = await Window.next_frame()

    // A hidden tab gets no frames, so the gap between two is limited.
    seconds = (now - last_frame).clamp(0.0, 100.0) / 1000.0
    last_frame = now
    is_lively = not Window.matches_media("(prefers-reduced-motion: reduce)")
    arcs = outing.advance(seconds, is_lively)
    pen = brush.begin(canvas, lens.placement) else return
    measure_panels(canvas)
    scene.paint(pen, arcs, if is_lively { now / 1000.0 } else { 0.0 })
  }
}

pub view Stage() {
  <canvas id="backdrop" aria-hidden="true"></canvas>
  <canvas
    id="canopy"
    role="application"
    tabindex="0"
    class.poised={hand.grip is not none}
    aria-label="The canopy"
    on.mount={await animate(element)}
    on.keydown={keyboard.press_on_canvas(event)}
    on.blur={
      hand.let_go()
      maker.let_go()
    }
    on.pointerdown={pointer.press(event)}
    on.pointermove={pointer.move(event)}
    on.pointerup={pointer.lift(event)}
    on.pointercancel={pointer.cancel(event)}
    on.wheel={pointer.turn_wheel(event)}
    on.pointerleave={pointer.leave()}
  ></canvas>
  <div class="clearing" on.mount={ResizeObserver(_ => measure(element)).observe(element)}>
    <NoticeBoard/>
    <buttons.Buttons can_zoom_in={lens.can_zoom_in} can_zoom_out={true} on.zoom={lens.zoom(value)}/>
  </div>
}
