import ./order_slip
import ./stage

view Page() {
  <main class="light">
    <header class="masthead">
      <h1>"Teacups " <em>"and the"</em> " Pile Driver"</h1>
    </header>
    <stage.Cafe/>
    <order_slip.Slip/>
  </main>
}
