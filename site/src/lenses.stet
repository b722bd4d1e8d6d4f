// What the person has chosen to see over the tank.
import ./game
import ./picture/charts { Chart }
import ./picture/marks { Mark }
import ./rules/forecast { Forecast }
import ./rules/survey { Layout }
import ./tonight

pub table Lens | label: Str | hint: Str? {
  moods        | "Moods"    | none
  food         | "Food"     | "Green sites get enough plankton. Red ones are in the wake of an eel or a dune."
  sight        | "Sight"    | "Lines join the eels that can see each other. Alarm travels only along these."
  clear        | "Clear"    | none
  tonight      | "Tonight"  | none
}

pub var lens = Lens.moods

pub fn choose(chosen: Lens) { @lens = chosen }

live layout = Layout {
  sand: game.colony.sand,
  flow: game.colony.flow,
  burrows: game.colony.eels.map(one => one.site),
}

pub live chart: Chart? = match @lens {
  :moods => :moods(game.outlooks)
  :food => :food(@layout.food_map())
  :sight => :sight(@layout.sight_lines())
  :clear | :tonight => none
}

pub live shown_forecast: Forecast? = if @lens == :tonight { tonight.expected } else { none }

pub live shown_marks: List<Mark> = if @shown_forecast is some(expected) {
  marks.of(expected, @layout.burrows, game.selected)
} else {
  []
}
