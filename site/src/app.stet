import site
import ./order_slip
import ./stage

const config = site.Config { base: "./", wasm: ["site/src/rules/forecast"] }

view Page() {
  <main class="light">
    <header class="masthead">
      <h1>"Teacups " <em>"and the"</em> " Pile Driver"</h1>
    </header>
    <stage.Cafe/>
    <order_slip.Slip/>
  </main>
}
