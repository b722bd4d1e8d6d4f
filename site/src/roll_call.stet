// A table of the whole colony.
import extra/data_table
import widgets/dialog
import ./game
import ./profiles

pub view RollCall(on.close) {
  live rows = List.filled_by(game.outlooks.size, i => profiles.of(game.colony, i, game.outlooks[i]))
  live columns = [
    data_table.column("name", "Name"),
    data_table.column("mood", "Mood", width: 110),
    data_table.column("room", "Room %", width: 104, numeric: true),
    data_table.column("food", "Food %", width: 90, numeric: true),
    data_table.column("trust", "Trust %", width: 90, numeric: true),
    data_table.column("family", "Family", width: 190),
  ]

  live table = data_table.table(@rows, row => row.name, @columns, is_paged: false)

  <dialog.Dialog class="roll-call" aria-label="Roll call" on.close={on.close()}>
    <header>
      <h2>"Roll call"</h2>
      <button on.click={on.close()}>"Close"</button>
    </header>
    <data_table.Table table={@table} label="The eels">
      view cell(row, field) {
        if field == "name" {
          <button
            class="link"
            on.click={
              game.select(row.index)
              on.close()
            }
          >
            {row.name}
          </button>
        } else {
          "{@table.cell_text(row, field)}"
        }
      }
    </data_table.Table>
  </dialog.Dialog>
}
