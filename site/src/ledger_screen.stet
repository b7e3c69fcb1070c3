// Every alteration that someone may see, open or closed.
import extra/data_table { DataTable, FilterOption, column }
import widgets/relative_time { RelativeTime }
import ../../share/pricing { in_cedis }
import ../../share/stage { Stage }
import ../../src/account
import ../../src/alterations
import ./alteration_list { StageBadge }
import ./layout { Shell }
import ./lettering { Wording }

view LedgerScreen() at "/alterations" in Shell {
  live rows = await Server.alterations.list()
  live is_painter = await Server.account.is_painter()
  live stages = Stage.all.map(it => FilterOption { value: it.name, label: it.label })
  live columns = [
    column("new_wording", "New wording"),
    column("number", "No.", numeric: true),
    column("sign", "Sign"),
    column("customer", "Customer", hidden: not @is_painter),
    column("stage", "Stage", filter: true, options: @stages),
    column("total", "Price", numeric: true),
    column("updated", "Last step", searchable: false),
  ]
  live table = data_table.table(@rows, row => row.id, @columns, default_sort: "-number")
  live finished = @rows.filter(row => row.stage is :finished)

  <title>"Alterations"</title>
  <hgroup>
    <h1>"Alterations"</h1>
    <p>
      "{@finished.size} finished so far, worth {in_cedis(@finished.sum(row => row.total else 0))}."
    </p>
  </hgroup>
  <DataTable table={@table} label="Alterations" empty="No alterations have been asked for yet.">
    view cell(row, field) {
      match field {
        "new_wording" => <a class="row-link lettering" href="/alterations/{row.id}">
          <Wording text={row.new_wording}/>
        </a>
        "stage" => <StageBadge of={row.stage} missing_deposit={row.missing_deposit}/>
        "total" => "{row.total.map(total => in_cedis(total)) else "–"}"
        "updated" => <RelativeTime at={row.updated} is_past={true}/>
        else => "{@table.cell_text(row, field)}"
      }
    }
  </DataTable>
}
