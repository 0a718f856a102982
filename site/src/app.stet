// The page.
import browser
import extra/zoomable/buttons
import widgets/tooltips
import ./almanac { Almanac, Clock }
import ./draw/camera
import ./pointer
import ./stage
import ./toolbar { BrushRing, Toolbar }

view Page() {
  <main class="light">
    <aside>
      <hgroup>
        <h1>"Four Generations North"</h1>
        <p>"A migration that no butterfly lives to repeat"</p>
      </hgroup>
      <Clock/>
      <Almanac/>
    </aside>
    <Chart/>
    <tooltips.Tooltips/>
  </main>
}

view Chart() {
  <section class="chart">
    <canvas
      role="img"
      aria-label="A map of a continent, with butterflies migrating across it"
      class.movable={pointer.brush is none}
      class.touchable={stage.is_over_a_butterfly}
      on.mount={stage.use_canvas(element)}
      on.pointerdown={pointer.press(event)}
      on.pointermove={pointer.move(event)}
      on.pointerup={pointer.lift(event)}
      on.pointercancel={pointer.cancel(event)}
      on.pointerleave={stage.hover(none)}
      on.wheel={pointer.turn_wheel(event)}
      on.contextmenu.prevent={}
    ></canvas>
    <BrushRing/>
    <Toolbar/>
    <buttons.Buttons
      can_zoom_in={stage.viewpoint.zoom < camera.closest_zoom}
      can_zoom_out={stage.viewpoint.zoom > 1}
      on.zoom={stage.zoom_by(F32(value))}
    />
    if stage.has_gpu == false {
      <p class="alert">"This page needs a browser that has WebGPU."</p>
    }
  </section>
}
