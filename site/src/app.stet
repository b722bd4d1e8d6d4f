import browser
import ./picture/painter { Painter }
import ./tank

fn animate(canvas: HTMLCanvasElement) {
  var painter = Painter(canvas) else return
  var last_frame = await Window.next_frame()
  loop {
    now = await Window.next_frame()

    // A hidden tab gets no frames, so a long gap counts as a short one.
    tank.advance(min(now - last_frame, 250.0) / 1000.0)
    last_frame = now
    painter.paint(tank.colony, tank.today, tank.scene, tank.beat_fraction)
  }
}

view Page() {
  <main class="dark">
    <header><h1>"A Lawn of Eels"</h1></header>
    <div class="stage">
      <div class="glass">
        <canvas role="img" aria-label="The tank" on.mount={await animate(element)}></canvas>
      </div>
    </div>
  </main>
}
