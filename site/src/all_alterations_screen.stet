// Every alteration that someone may see, open or closed.
import fields
import extra/data_table { DataTable, FilterOption, column }
import widgets/relative_time { RelativeTime }
import ../../share/pricing { in_cedis }
import ../../share/stage { Stage }
import ../../src/account
import ../../src/alterations { Summary }
import ./alteration_list { StageBadge }
import ./layout { Shell }
import ./lettering { InOneRow, between_lines }

// The table searches and sorts by `new_wording`, which reads as its cell does.
data Row { new_wording: Text, summary: Summary }

Row is fields.Fields

view AllAlterationsScreen() at "/alterations" in Shell {
  live listed = await Server.alterations.list()
  live is_painter = await Server.account.is_painter()
  live rows =
    @listed.map(it => Row { new_wording: it.changed_lines.join(between_lines), summary: it })
  live stages = Stage.all.map(it => FilterOption { value: it.name, label: it.label })
  live columns = [
    column("new_wording", "New wording"),
    column("summary.number", "No.", numeric: true),
    column("summary.sign", "Sign"),
    column("summary.customer", "Customer", hidden: not @is_painter),
    column("summary.stage", "Stage", filter: true, options: @stages),
    column("summary.total", "Price", numeric: true),
    column("summary.updated", "Last step", searchable: false),
  ]
  live table =
    data_table.table(@rows, row => row.summary.id, @columns, default_sort: "-summary.number")
  live finished = @listed.filter(row => row.stage is :finished)

  <title>"Alterations"</title>
  <hgroup>
    <h1>"Alterations"</h1>
    <p>
      "{@finished.size} finished so far, worth {in_cedis(@finished.sum(row => row.total else 0))}."
    </p>
  </hgroup>
  <DataTable table={@table} label="Alterations" empty="No alterations have been asked for yet.">
    view cell(row, field) {
      match field {
        "new_wording" => <a class="row-link lettering" href="/alterations/{row.summary.id}">
          <InOneRow lines={row.summary.changed_lines}/>
        </a>
        "summary.stage" => <StageBadge
          of={row.summary.stage}
          missing_deposit={row.summary.missing_deposit}
        />
        "summary.total" => "{row.summary.total.map(total => in_cedis(total)) else "–"}"
        "summary.updated" => <RelativeTime at={row.summary.updated} is_past={true}/>
        else => "{@table.cell_text(row, field)}"
      }
    }
  </DataTable>
}
