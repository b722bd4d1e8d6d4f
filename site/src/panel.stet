// The column beside the tank.
import icons { Icon }
import ./controls
import ./game
import ./legend { Legend }
import ./lenses
import ./profiles
import ./roll_call { RollCall }
import ./rules/eel
import ./rules/needs { Need }
import ./rules/progress { Stage }
import ./tonight
import ./words

pub view Panel() {
  <aside>
    <button class="primary" disabled={not game.is_day} on.click={controls.end_day()}>
      <Icon name={icons.moon}/>
      "Let night fall"
    </button>
    <Tonight/>
    <Progress/>
    <Residents/>
    <Diary/>
  </aside>
}

view Tonight() {
  if lenses.shown_forecast is some(expected) {
    <section class="tonight">
      <h2>"If night fell now"</h2>
      <p role="status">{words.summary(expected)}</p>
      <Legend/>
    </section>
  }
}

view Progress() {
  <section class="progress">
    <h2>{game.stage.title}</h2>
    <div class="steps" aria-hidden="true">
      for stage in Stage.all {
        <span class.reached={Int(stage) <= Int(game.stage)}></span>
      }
    </div>
    if game.stage.next() is some(goal) {
      <p>"To become " {goal.title.lower_ascii()} ":"</p>
      <Gauge
        label="Content"
        amount={game.content_count}
        of={goal.content}
        text={
          if game.content_count >= goal.content {
            "enough"
          } else {
            "{game.content_count} of {goal.content}"
          }
        }
      />
      <Gauge
        label="Trust"
        amount={game.trust}
        of={goal.trust}
        text={if game.trust >= goal.trust { "enough" } else { "{game.trust} of {goal.trust}%" }}
      />
    } else {
      <p>"They know you now. Move gently among them, and they'll lean in to meet your hand."</p>
    }
  </section>
}

view Residents() {
  var shows_roll_call = false

  <section class="resident">
    <header>
      <h2>
        if game.selected is some(index) { {words.name(index)} } else { "The residents" }
      </h2>
      <button class="link" on.click={@shows_roll_call = true}>"Roll call"</button>
    </header>
    if game.selected is some(index) {
      <Card index={index}/>
    } else {
      <p>
        "Each eel needs room to sway, a share of the plankton and a neighbor in sight. Choose one in the tank to see how it's doing."
      </p>
    }
    if @shows_roll_call { <RollCall on.close={@shows_roll_call = false}/> }
  </section>
}

view Card(index: Int) {
  outlook = game.outlooks.get(index) else return
  profile = profiles.of(game.colony, index, outlook)
  meals = game.colony.eels[index].meals

  <p>{profile.kind}</p>
  <p><b class.unhappy={not outlook.is_content()}>{profile.mood}</b> " · {profile.family}"</p>
  for need in Need.all {
    <Gauge
      label={need.label}
      amount={outlook.of(need)}
      of={100}
      text={words.how_well(need, outlook.of(need))}
    />
  }
  <Gauge label="Eaten" amount={meals} of={eel.appetite} text="{meals} of {eel.appetite}"/>
  <Gauge label="Trust" amount={profile.trust} of={100} text="{profile.trust}%"/>
  if tonight.expected is some(expected) { <p class="plan">{words.plan(expected.plans[index])}</p> }
}

view Gauge(label: Str, amount: Int, of: Int, text: Str) {
  <div class="gauge" class.full={amount >= of}>
    <span>{label}</span>
    <div class="bar" aria-hidden="true">
      <div style.width="{min(100, 100 * amount / of)}%"></div>
    </div>
    <b>{text}</b>
  </div>
}

view Diary() {
  if game.last_night is some(events) {
    <section class="diary" aria-live="polite">
      <h2>"Last night"</h2>
      <ul>
        for i, line in words.diary(events) key i { <li>{line}</li> }
      </ul>
    </section>
  }
}
