// Alterations in a list.
import widgets/relative_time { RelativeTime }
import ../../share/pricing { Cedis, in_cedis }
import ../../share/stage { Stage }
import ../../src/alterations { Summary }
import ./lettering { InOneRow }

pub view StageBadge(of: Stage, missing_deposit: Cedis) {
  if missing_deposit > 0 {
    <span class="badge warning">"Awaiting deposit"</span>
  } else {
    <span class="badge {of.tone}">{of.label}</span>
  }
}

pub view AlterationList(rows: [Summary]) {
  <ul class="list alterations">
    for row in rows {
      <li>
        <div>
          <a class="lettering" href="/alterations/{row.id}">
            <InOneRow lines={row.changed_lines}/>
          </a>
          <small>
            "No. {row.number} · {row.sign} · " <RelativeTime at={row.updated} is_past={true}/>
          </small>
        </div>
        <span class="standing">
          <StageBadge of={row.stage} missing_deposit={row.missing_deposit}/>
          if row.total is some(total) { <span class="number">{in_cedis(total)}</span> }
        </span>
      </li>
    }
  </ul>
}
