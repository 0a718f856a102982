// The page.
import browser
import ./stage

view Page() {
  <main>
    <section class="chart">
      <canvas
        role="img"
        aria-label="A map of a continent, with butterflies migrating across it"
        on.mount={stage.use_canvas(element)}
      ></canvas>
      if stage.has_gpu == false {
        <p class="alert">"This page needs a browser that has WebGPU."</p>
      }
    </section>
  </main>
}
