import browser
import widgets/dialog
import widgets/toasts
import ./controls
import ./fingertip
import ./game
import ./help
import ./lenses
import ./panel { Panel }
import ./picture/painter { Overlay, Painter }
import ./rules/aquarium { Aquarium }
import ./rules/progress
import ./tonight
import ./toolbar { Toolbar }
import ./words

// The colony is only thrown away once the person has said yes.
claim before Aquarium.start_over(_) { dialog.confirm returned true }

// There's no other way to swap it for another, but to follow what a second tab has saved.
claim never uses Aquarium.follow except [game.follow_other_tab]
claim never uses Aquarium.new except [game.as_saved, Aquarium.follow, Aquarium.start_over]

live advice = progress.advice(game.colony, game.today, game.outlooks, tonight.expected)

live hint: Text = if game.is_day {
  lenses.lens.hint else controls.tool.hint else words.advice(@advice)
} else {
  "Night falls, and those who can do better move."
}

fn animate(canvas: HTMLCanvasElement) {
  var painter = Painter(canvas) else return
  var last_frame = await Window.next_frame()
  loop {
    now = await Window.next_frame()

    // A hidden tab gets no frames, so a long gap counts as a short one.
    game.advance(min(now - last_frame, 250.0) / 1000.0)
    last_frame = now
    overlay = Overlay {
      fingertip: fingertip.point,
      cue: controls.cue,
      chart: lenses.chart,
      marks: lenses.shown_marks,
      selected: game.selected,
    }

    painter.paint(game.colony, game.today, game.scene, overlay)
    game.note_painted(painter.sheet)
  }
}

// A page that's scrolled to its end slides down if it gets shorter, as when a card closes, and the
// tank would go with it. So it's kept long enough to fill the window from where it's scrolled to.
task hold_the_scroll {
  body = document.body
  loop {
    await Window.wait_for(["scroll", "resize"])

    // Some browsers let the page be pulled past its end, which mustn't lengthen it.
    reached =
      min(window.scroll_y + F64(window.inner_height), body.get_bounding_client_rect().height)
    body.style.min_height = "{reached}px"
  }
}

action ask_to_start_over() {
  skip if running

  detail = "This colony, its sand and its trust in you will be gone for good."
  if await dialog.confirm(
    "Start a new tank?",
    detail,
    accept: "Start a new tank",
    is_destructive: true,
  ) {
    game.start_over()
  }
}

view Page() {
  <main class="dark" on.keydown={help.run_shortcut(event)}>
    <header>
      <h1>"A Lawn of Eels"</h1>
      <Tally/>
      <div class="row end">
        <button class="ghost small" on.click={help.open()}>"Guide"</button>
        <button class="ghost small" on.click={ask_to_start_over()}>"Start over"</button>
      </div>
    </header>
    <div class="stage">
      <Glass/>
      <Toolbar/>
    </div>
    <Panel/>
    <help.Guide/>
    <dialog.ConfirmDialog/>
    <toasts.ToastList/>
  </main>
}

view Glass() {
  <div class="glass">
    <canvas
      class.reaching={game.today.visitor is not none}
      role="application"
      aria-label="The tank. The arrow keys move your hand, and Space presses."
      tabindex="0"
      on.mount={await animate(element)}
      on.pointerdown={controls.press(event)}
      on.pointermove={controls.move(event)}
      on.pointerup={controls.lift(event)}
      on.pointercancel={controls.leave(event)}
      on.pointerleave={controls.leave(event)}
      on.keydown={controls.key_down(event)}
      on.keyup={controls.key_up(event)}
      on.blur={controls.withdraw()}
      on.contextmenu={if event.touch { event.prevent_default() }}
    ></canvas>
    <p class="hint" role="status">{@hint}</p>
  </div>
}

view Tally() {
  live size = game.colony.eels.size

  <ul class="tally">
    <li>"Day " <b>{game.colony.day}</b></li>
    <li><b>{game.today.out_count()}</b> " of {@size} out"</li>
    <li><b>{game.colony.eels.count(one => one.is_fed())}</b> " fed"</li>
    <li><b>{game.content_count}</b> " content"</li>
    <li><b>"{game.trust}%"</b> " trust"</li>
  </ul>
}
