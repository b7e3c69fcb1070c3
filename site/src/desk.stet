// The painters' desk has a column for each stage of the open work.
import icons { Icon }
import widgets/relative_time { RelativeTime }
import ../../share/pricing { in_cedis }
import ../../share/stage { Stage }
import ../../src/alterations { Summary }
import ./lettering { InOneRow }

pub view Desk(open: [Summary]) {
  <title>"The desk"</title>
  <header>
    <hgroup>
      <h1>"The alterations desk"</h1>
      <p>"Whatever has waited longest is at the top."</p>
    </hgroup>
    <a class="button" href="/new-sign"><Icon name={icons.plus}/>"Record a sign"</a>
    <a class="button primary" href="/signs"><Icon name={icons.search}/>"Find a sign to alter"</a>
  </header>
  <div class="lanes">
    for each_stage in Stage.all if each_stage.is_open() {
      <Lane
        of={each_stage}
        rows={open.filter(row => row.stage == each_stage).sorted_by(row => row.updated)}
      />
    }
  </div>
}

view Lane(of: Stage, rows: [Summary]) {
  live totals = rows.filter_map(row => row.total)

  <div class="lane lane-{of.name}">
    <h2>{of.label}</h2>
    <p class="muted tally">
      if rows.is_empty() {
        "None right now"
      } else {
        {rows.size.with_noun("alteration", "alterations")}
      }
      if not @totals.is_empty() { " · {in_cedis(@totals.sum(total => total))}" }
    </p>
    for row in rows { <Ticket row={row}/> }
  </div>
}

view Ticket(row: Summary) {
  <a class="card ticket" href="/alterations/{row.id}">
    <strong class="lettering"><InOneRow lines={row.changed_lines}/></strong>
    <span>"{row.sign} · {row.customer}"</span>
    if row.missing_deposit > 0 {
      <span class="warning missing">
        "{in_cedis(row.missing_deposit)} of the deposit is missing"
      </span>
    }
    <small class="row muted">
      <span>"No. {row.number} · " <RelativeTime at={row.updated} is_past={true}/></span>
      if row.total is some(total) { <b class="end">{in_cedis(total)}</b> }
    </small>
  </a>
}
