// The column beside the tank.
import icons { Icon }
import ./controls
import ./tank
import ./words

pub view Panel() {
  <aside>
    <button class="primary" disabled={not tank.is_day} on.click={controls.end_day()}>
      <Icon name={icons.moon}/>
      "Let night fall"
    </button>
    <Diary/>
  </aside>
}

view Diary() {
  if tank.last_night is some(events) {
    <section class="diary" aria-live="polite">
      <h2>"Last night"</h2>
      <ul>
        for i, line in words.diary(events) key i { <li>{line}</li> }
      </ul>
    </section>
  }
}
