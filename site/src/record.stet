// The learner's record, with the rule for each arrangement beside it.
import fields
import extra/data_table
import widgets/dialog
import ./arrangement { Arrangement }
import ./drill { Drill }
import ./scores { Tally }
import ./state
import ./wording

data Row {
  name: Text,
  rule: Text,
  solved: Int,
  direction: Int,
  ratio: Int,
  standing: Text,
  is_due: Bool,
}

Row is fields.Fields

fn row_for(drill: Drill, arrangement: Arrangement) -> Row {
  tally = drill.scores.tally(arrangement)
  counts = tally else Tally {}
  Row {
    name: arrangement.title,
    rule: wording.rule(arrangement),
    solved: counts.solved,
    direction: counts.direction_slips,
    ratio: counts.ratio_slips,
    standing: match drill.practice.due(arrangement) {
      :alone => "Due alone"
      :among => "Due among others"
      :nothing => if tally is none { "Not solved yet" } else { "Clear" }
    },
    is_due: drill.practice.due(arrangement) != :nothing,
  }
}

action start_over() {
  skip if running

  detail = "Your scores, levels and practice will be erased."
  if await dialog.confirm("Start over?", detail, accept: "Erase", is_destructive: true) {
    state.start_over()
  }
}

pub view Record() {
  live scores = state.drill.scores
  live rows = Arrangement.all.map(arrangement => row_for(state.drill, arrangement))
  live columns = [
    data_table.column("name", "Arrangement", width: 190),
    data_table.column("rule", "How it works", sortable: false, cell_class: "rule-cell"),
    data_table.column("solved", "Solved", width: 90, numeric: true),
    data_table.column("direction", "Direction slips", width: 130, numeric: true),
    data_table.column("ratio", "Ratio slips", width: 110, numeric: true),
    data_table.column("standing", "Practice", width: 160),
  ]
  live table = data_table.table(@rows, row => row.name, @columns, is_paged: false)

  <section class="record" aria-label="Your record">
    <header>
      <h2>"Your record"</h2>
      <Score part="Direction" right={@scores.directions} out_of={@scores.gearboxes}/>
      <Score part="Ratio" right={@scores.ratios} out_of={@scores.gearboxes}/>
      <button class="ghost" disabled={@scores.gearboxes == 0} on.click={start_over()}>
        "Start over"
      </button>
    </header>
    <data_table.Table table={@table} label="Arrangements">
      view cell(row, field) {
        match field {
          "name" => <strong>{row.name}</strong>
          "standing" => <span class="badge" class.warning={row.is_due}>{row.standing}</span>
          else => "{@table.cell_text(row, field)}"
        }
      }
    </data_table.Table>
    <dialog.ConfirmDialog/>
  </section>
}

view Score(part: Str, right: Int, out_of: Int) {
  <p class="score">
    "{part} "
    <strong>"{right} of {out_of}"</strong>
    <progress aria-label="{part} marks" value={right} max={max(out_of, 1)}></progress>
  </p>
}
