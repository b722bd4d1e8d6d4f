// The controls under the tank.
import icons { Icon }
import ./controls { Tool }
import ./game
import ./lenses { Lens }
import ./rules/current { Strength }

pub view Toolbar() {
  <div class="toolbar">
    <fieldset>
      <legend>"Hand"</legend>
      <div class="segmented">
        for tool in Tool.all {
          <button aria-pressed={controls.tool == tool} on.click={controls.choose(tool)}>
            <ToolIcon tool={tool}/>
            {tool.label}
          </button>
        }
      </div>
    </fieldset>
    <CurrentControls/>
    <fieldset>
      <legend>"Show"</legend>
      <div class="segmented">
        for lens in Lens.all {
          <button aria-pressed={lenses.lens == lens} on.click={lenses.choose(lens)}>
            {lens.label}
          </button>
        }
      </div>
    </fieldset>
  </div>
}

view ToolIcon(tool: Tool) {
  match tool {
    :visit => <Icon name={icons.hand}/>
    :heap => <Icon name={icons.mountain}/>
    :scoop => <Icon name={icons.shovel}/>
    :aim => <Icon name={icons.wind}/>
  }
}

view CurrentControls() {
  live flow = game.colony.flow

  <fieldset>
    <legend>"Current, " {bearing(@flow.heading)}</legend>
    <div class="segmented">
      <button aria-label="Turn the current counterclockwise" on.click={game.turn_current(1)}>
        <Icon name={icons.rotate_ccw}/>
      </button>
      <svg class="dial" viewBox="-12 -12 24 24" aria-hidden="true">
        <path d="M -8 0 H 8 M 3 -5 L 8 0 L 3 5" transform="rotate({-@flow.angle().to_degrees()})"/>
      </svg>
      <button aria-label="Turn the current clockwise" on.click={game.turn_current(-1)}>
        <Icon name={icons.rotate_cw}/>
      </button>
    </div>
    <div class="segmented">
      for strength in Strength.all {
        <button aria-pressed={@flow.strength == strength} on.click={game.set_strength(strength)}>
          {strength.label}
        </button>
      }
    </div>
  </fieldset>
}

table bearing(heading: current.Heading) -> Str {
  0      => "to the right"
  1..=3  => "to the back right"
  4      => "to the back"
  5..=7  => "to the back left"
  8      => "to the left"
  9..=11 => "to the front left"
  12     => "to the front"
  else   => "to the front right"
}
