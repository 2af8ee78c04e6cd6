// Every complaint that was made, with the sums behind its cost.
import fields
import extra/data_table
import ../../share/dishes { Dish }
import ../../share/luck { Luck, Sureness }
import ../../share/penalty { Finding, Verdict }
import ../../share/results { Results }
import ./figures { figure }
import ./sureness { SurenessLabel }
import ./wording { Unit }

data CostRow {
  complaint: Text,
  tasters: Text,
  their_average: Text,
  satisfied_average: Text,
  drop: Text,
  cost: Text,
  cost_in_points: F64,
  verdict: Verdict,
  sureness: Sureness?,
}

CostRow is fields.Fields

pub view CostTable(results: Results, dish: Dish, unit: Unit) {
  live rows = in_order(results).map(finding => row_for(finding, results.everyone.count(), dish))
  live columns = [
    data_table.column("complaint", "Complaint", sortable: false),
    data_table.column("tasters", "Said by", sortable: false, numeric: true),
    working_column("their_average", "Their mark"),
    working_column("satisfied_average", "“Just right” mark"),
    working_column("drop", "Drop"),
    data_table.column("cost", "Cost", sortable: false),
    data_table.column("verdict", "Verdict", sortable: false, cell_class: "card-top"),
  ]
  live table = data_table.table(@rows, row => row.complaint, @columns)

  // The bars are drawn against at least one point, so that a small cost looks small.
  live full_bar = max(1.0, @rows.max_by(row => row.cost_in_points)?.cost_in_points else 0.0)

  <data_table.Table table={@table} label="Complaints" empty="Nobody had a complaint.">
    view cell(row, field) {
      match field {
        "complaint" => <strong>{row.complaint}</strong>
        "cost" => <CostBar row={row} full={@full_bar}/>
        "verdict" => <span class="labeled">
          <span class="badge" class.suggested={row.verdict is :suggested}>
            {verdict_label(row.verdict, unit)}
          </span>
          if row.sureness is some(sureness) { " " <SurenessLabel sureness={sureness}/> }
        </span>
        else => "{@table.cell_text(row, field)}"
      }
    }
  </data_table.Table>
}

view CostBar(row: CostRow, full: F64) {
  percent = (100.0 * max(0.0, row.cost_in_points) / full).round()

  <span class="cost" class.counts={row.verdict is :suggested}>
    <span class="number">{row.cost}</span>
    <span class="track"><span class="bar" style.width="{percent}%"></span></span>
  </span>
}

// A phone leaves these out, since the drawings below have the same averages.
fn working_column(field: Str, label: Str) -> data_table.Column {
  data_table.column(field, label, sortable: false, numeric: true, cell_class: "wide-only")
}

// The suggestions come first, and then the other complaints, from the commonest.
fn in_order(results: Results) -> List<Finding> {
  others = results.findings.filter(finding => finding.verdict is not (:suggested | :not_made))
  results.suggestions + others.sorted_by(finding => -finding.complainers.count())
}

fn row_for(finding: Finding, card_count: Int, dish: Dish) -> CostRow {
  CostRow {
    complaint: wording.complaint(finding.complaint, dish),
    tasters: "{finding.complainers.count()} of {card_count}",
    their_average: figure(finding.complainers.average()),
    satisfied_average: figure(finding.satisfied.average()),
    drop: figure(finding.drop),
    cost: figure(finding.cost),
    cost_in_points: finding.cost?.to_float() else 0.0,
    verdict: finding.verdict,
    sureness: if finding.verdict is :suggested { Sureness.of(Luck.of(finding)) } else { none },
  }
}

fn verdict_label(verdict: Verdict, unit: Unit) -> Text {
  match verdict {
    :suggested => "Worth fixing"
    :harmless => "Cost no liking"
    :too_few | :not_made => unit.too_few()
    :nobody_satisfied => "Nobody to compare with"
  }
}
