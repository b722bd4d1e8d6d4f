import browser
import ./picture/painter { Painter }
import ./rules/night

fn animate(canvas: HTMLCanvasElement) {
  var painter = Painter(canvas) else return
  tank = night.founders()
  loop {
    now = await Window.next_frame()
    painter.paint(tank, now / 1000.0)
  }
}

view Page() {
  <main class="dark">
    <header><h1>"A Lawn of Eels"</h1></header>
    <div class="stage">
      <div class="glass">
        <canvas role="img" aria-label="The tank" on.mount={await animate(element)}></canvas>
      </div>
    </div>
  </main>
}
