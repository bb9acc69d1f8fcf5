// The list that the Puzzles button opens.
import fields
import extra/data_table
import ./game { Game }
import ./leaflet { Leaflet }
import ./puzzle { Puzzle }
import ./words

data Row { number: Int, title: Text, par: Int, best: Text }
Row is fields.Fields

const columns: List<data_table.Column> = [
  data_table.column("title", "Name", sortable: false),
  data_table.column("par", "Par", sortable: false, width: 56),
  data_table.column("best", "Best", sortable: false, width: 56, numeric: true),
]

// It sends none for free play.
pub view PuzzleList(game: Game, on.open: Puzzle?, on.close) {
  live rows = Puzzle.all.map(puzzle => Row {
    number: Int(puzzle),
    title: puzzle.title,
    par: puzzle.par(),
    best: words.best(game.best(puzzle)),
  })

  live table = data_table.table(@rows, row => row.title, columns, is_paged: false)

  <Leaflet title="Choose a puzzle" on.close={on.close()}>
    <data_table.Table table={@table} label="Puzzles, from easy to hard" cards={false}>
      view cell(row, field) {
        puzzle = Puzzle.all[row.number]
        if field == "title" {
          <button
            class="link row-link"
            aria-current={game.world.mode.puzzle() == puzzle}
            on.click={on.open(puzzle)}
          >
            {row.title}
          </button>
        } else {
          "{@table.cell_text(row, field)}"
        }
      }
    </data_table.Table>
    <div class="row">
      <button on.click={on.open(none)}>"Free play"</button>
      <button class="ghost end" on.click={on.close()}>"Close"</button>
    </div>
  </Leaflet>
}
