// The column beside the tank.
import icons { Icon }
import ./controls
import ./rules/progress { Stage }
import ./tank
import ./words

pub view Panel() {
  <aside>
    <button class="primary" disabled={not tank.is_day} on.click={controls.end_day()}>
      <Icon name={icons.moon}/>
      "Let night fall"
    </button>
    <Progress/>
    <Diary/>
  </aside>
}

view Progress() {
  <section class="progress">
    <h2>{tank.stage.title}</h2>
    <div class="steps" aria-hidden="true">
      for stage in Stage.all {
        <span class.reached={Int(stage) <= Int(tank.stage)}></span>
      }
    </div>
    if tank.stage.next() is some(goal) {
      <p>"To become " {goal.title.lower_ascii()} ":"</p>
      <Gauge
        label="Content"
        amount={tank.content_count}
        of={goal.content}
        text="{tank.content_count} of {goal.content}"
      />
      <Gauge
        label="Trust"
        amount={tank.trust}
        of={goal.trust}
        text="{tank.trust} of {goal.trust}%"
      />
    } else {
      <p>"They know you now. Move gently among them, and they'll lean in to meet your hand."</p>
    }
  </section>
}

view Gauge(label: Str, amount: Int, of: Int, text: Str) {
  <div class="gauge" class.full={amount >= of}>
    <span>{label}</span>
    <div class="bar" aria-hidden="true">
      <div style.width="{min(100, 100 * amount / of)}%"></div>
    </div>
    <b>{text}</b>
  </div>
}

view Diary() {
  if tank.last_night is some(events) {
    <section class="diary" aria-live="polite">
      <h2>"Last night"</h2>
      <ul>
        for i, line in words.diary(events) key i { <li>{line}</li> }
      </ul>
    </section>
  }
}
