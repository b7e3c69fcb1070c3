// Only one of a sign's open alterations can be finished, so people are told of the others early.
import ../../src/alterations
import ./lettering { InOneRow }

// `apart_from` is the id of the alteration that's on the screen, if there is one.
pub view OtherAlterations(sign_id: Str, apart_from: Str = "") {
  live of_sign = Server.alterations.of_sign(sign_id)
  live others = (@of_sign else []).filter(row => row.stage.is_open() and row.id != apart_from)

  if not @others.is_empty() {
    <p class="alert others">
      <span>
        "Also open for this sign: "
        for i, row in @others {
          if i > 0 { ", " }
          <a href="/alterations/{row.id}">
            "No. {row.number} (" <InOneRow lines={row.changed_lines}/> ")"
          </a>
        }
        ". Finishing one voids the rest, so put all the changes that you want in one alteration."
      </span>
    </p>
  }
}
