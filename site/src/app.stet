// The page.
import browser
import extra/zoomable/buttons
import widgets/tooltips
import ./account_card { AccountButton, AccountCard }
import ./almanac { Almanac, Clock, GardenedSleepers, Winters }
import ./draw/camera
import ./keys
import ./labels { Labels }
import ./pointer
import ./rules/world { World }
import ./session { Session }
import ./stage
import ./story_card { StoryCard }
import ./toolbar { BrushRing, Toolbar }

// Once a world has begun, time passes in it only by `World.step`, and so by that method's claims.
claim never uses World.run_until
claim never uses World.new except [Session.new]

view Page() {
  <main class="light" on.keydown={keys.press(event)}>
    <Panel/>
    <MapPane/>
    <keys.HowItWorks/>
    <tooltips.Tooltips/>
  </main>
}

view Panel() {
  <aside id="panel">
    <hgroup>
      <h1>"Four Generations North"</h1>
      <p>"A migration that no butterfly lives to repeat"</p>
    </hgroup>
    <Clock/>
    if stage.told is some(told) {
      <StoryCard told={told}/>
    } else {
      <AccountButton/>
      if stage.reported is some(shown) {
        <AccountCard shown={shown}/>
        <Winters/>
      } else {
        <Almanac/>
      }
    }
    <footer>
      <GardenedSleepers/>
      if stage.told is none and stage.reported is none {
        <p>
          "Drag on the land to paint. Touch any butterfly to light up the relay that led to her."
        </p>
      }
      <button
        class="primary"
        disabled={stage.latest.wintering() == 0}
        on.click={stage.send(:trace_an_arrival)}
      >
        if stage.told is none { "Trace a winter arrival" } else { "Trace another arrival" }
      </button>
      <button class="ghost" on.click={keys.explain()}>"How it works"</button>
    </footer>
  </aside>
}

view MapPane() {
  <section class="map-pane">
    <canvas
      role="img"
      aria-label="A map of a continent, with butterflies migrating across it"
      tabindex="0"
      on.keydown={pointer.press_key(event)}
      class.movable={pointer.brush is none}
      class.touchable={stage.is_over_a_butterfly}
      on.mount={stage.use_canvas(element)}
      on.pointerdown={pointer.press(event)}
      on.pointermove={pointer.move(event)}
      on.pointerup={pointer.lift(event)}
      on.pointercancel={pointer.cancel(event)}
      on.pointerleave={stage.hover(none)}
      on.wheel={pointer.turn_wheel(event)}
      on.contextmenu.prevent={}
    ></canvas>
    if stage.has_gpu == true { <Labels/> }
    <BrushRing/>
    <Toolbar/>
    <div class="zoom">
      <buttons.Buttons
        can_zoom_in={stage.viewpoint.zoom < camera.closest_zoom}
        can_zoom_out={stage.viewpoint.zoom > 1}
        on.zoom={stage.zoom_by(F32(value))}
      />
    </div>
    if stage.has_gpu == false {
      <p class="alert">"This page needs a browser that has WebGPU."</p>
    }
  </section>
}
