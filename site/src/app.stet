import browser
import ./paint/scene { Easel }
import ./rules/levels
import ./rules/round { Round }

view Page() {
  <main>
    <canvas
      width="1000"
      height="640"
      role="img"
      aria-label="The café floor"
      on.mount={Easel(element).paint(Round(levels.all[0]), 0.0)}
    ></canvas>
  </main>
}
