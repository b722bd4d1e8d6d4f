// The keyboard shortcuts, and the guide that explains the tank.
import widgets/dialog
import widgets/shortcuts { Command }
import ./controls { Tool }
import ./legend { Legend }
import ./lenses { Lens }
import ./picture/signs
import ./rules/colony
import ./rules/eel
import ./rules/needs { Need }

type Action = use(Tool) | show(Lens) | end_day | open_guide

const commands: List<Command<Action>> = [
  Command { id: :use(:visit), label: "Visit", keys: "v" },
  Command { id: :use(:heap), label: "Heap sand", keys: "h" },
  Command { id: :use(:scoop), label: "Scoop sand", keys: "s" },
  Command { id: :use(:aim), label: "Aim the current", keys: "a" },
  Command { id: :end_day, label: "Let night fall", keys: "n" },
  Command { id: :show(:moods), label: "Show moods", keys: "1" },
  Command { id: :show(:food), label: "Show food", keys: "2" },
  Command { id: :show(:sight), label: "Show sight", keys: "3" },
  Command { id: :show(:clear), label: "Show just the tank", keys: "4" },
  Command { id: :show(:tonight), label: "Show tonight", keys: "5" },
  Command { id: :open_guide, label: "Open this guide", keys: "?" },
]

var listener = shortcuts.Listener()
var is_open = false

pub fn open() {
  controls.withdraw()
  @is_open = true
}

pub fn run_shortcut(event: KeyEvent) {
  command = @listener.press(event, commands) else return
  match command {
    :use(tool) => controls.choose(tool)
    :show(lens) => lenses.choose(lens)
    :end_day => controls.end_day()
    :open_guide => open()
  }
}

pub view Guide() {
  if @is_open {
    <dialog.Dialog class="guide" aria-label="Keeping garden eels" on.close={@is_open = false}>
      <header>
        <h2>"Keeping garden eels"</h2>
        <button on.click={@is_open = false}>"Close"</button>
      </header>
      <div class="topics">
        <Topic title="Be patient">
          "Hold your hand still near the eels, and each will trust you up to {eel.daily_trust}% more in a day. "
          "A sudden move sends them down, with the warier neighbors who see them go, and undoes a little of the day's trust. "
          "An eel that sees its mate bolt follows it down, however much it trusts you."
        </Topic>
        <Topic title="Share out the food">
          "Each speck goes to the first eel in its way, so those behind go without. "
          "But a speck that drifts past an eel in its burrow is still anybody's, which is how an eel with Food 0% can have eaten. "
          "Aim the current across the bed, and heap the sand higher downstream, like the seats of a theater."
        </Topic>
        <Topic title="Mind the neighbors">
          "A brisk current brings more food, but swings the eels wider, so they need more room. "
          "Each also wants a neighbor in sight, and a tall dune can hide one."
        </Topic>
        <Topic title="Let them sleep on it">
          "At night, an unhappy eel moves to a better site, if no neighbor would lose any room, food or lookout by it. "
          "Those that are content and have eaten may court, edge closer and have young. "
          "If half of the colony is doing that well, a newcomer is due too."
        </Topic>
        <Topic title="Make a vacancy">
          "Young and newcomers settle only in a vacancy: a free site where they'd be content, and would cost no eel any room, food or lookout. "
          "A hatchling takes the one nearest its elder parent. With no vacancy they don't come, and the diary says so, but parents can try again the next night. "
          "Turn the current or heap sand downstream to make more, for up to {colony.capacity} eels."
        </Topic>
        <Topic title="See who refuses">
          "Each eel's card says what it will do tonight. "
          "One that stays only because neighbors refuse has a wish: the site that it would have taken if they had no say. "
          "The card names the objector, who is the oldest eel that would lose by the move, and what it would lose."
        </Topic>
      </div>
      <Signs/>
      <h3>"Look ahead"</h3>
      <p>
        "Show Tonight forecasts the night as if it fell now, courtship included, and counts who will move, settle and be turned away. "
        "An arrow runs to each mover's new site. Rings are the vacancies after those moves, and a star is where a new eel will settle. "
        "Choose an eel to see its wish crossed out, and a stop sign on its objector. "
        "Looking changes nothing, and the night does just this unless the sand, the current or the meals change first."
      </p>
      <Legend/>
      <h3>"Keys"</h3>
      <p>
        "With the focus on the tank, the arrow keys move your hand, Space presses, and Escape takes it out."
      </p>
      <shortcuts.Sheet commands={commands}/>
    </dialog.Dialog>
  }
}

view Signs() {
  <h3>"Read their moods"</h3>
  <p>
    "With Show on Moods, an unhappy eel wears the color of its worst complaint, and a tag points to its burrow. "
    "Where the word won't fit, the tag has just the sign. With Visit, press a tag to see its eel's card."
  </p>
  <ul class="signs">
    for need in Need.all {
      <li>
        <svg viewBox="-10 -10 20 20" aria-hidden="true">
          <circle r="10" fill={signs.color(need)}/>
          <path d={signs.shape(need)} fill={signs.ink} fill-rule="evenodd"/>
        </svg>
        <span><b>"{need.lack}. "</b> {signs.meaning(need)}</span>
      </li>
    }
  </ul>
}

view Topic(title: Str, children: view()) {
  <div>
    <h3>{title}</h3>
    <p>children()</p>
  </div>
}
