import site
import ./stage { Stage }

const config = site.Config { base: "./", wasm: ["site/src/engine"] }

view Page() {
  <main class="dark">
    <h1>"The Dancing Sand Spring"</h1>
    <Stage/>
  </main>
}
