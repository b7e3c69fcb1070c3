// Where a painter records a sign, or corrects its record.
import calls
import editing { Draft }
import icons { Icon }
import router
import widgets/combobox
import widgets/dialog
import ../../share/paint { Paint }
import ../../share/wording { Line, max_lines }
import ../../src/people { Person }
import ../../src/records { RecordLine, SignRecord }
import ./board { Board }
import ./layout { Field, Shell }

view NewSignScreen() at "/new-sign" in Shell {
  live everyone = await Server.people.list()
  var draft = Draft<SignRecord>.blank()

  <title>"Record a sign"</title>
  <h1>"Record a sign"</h1>
  <form
    edits={edit @draft}
    key={1}
    on.submit={
      id = await Server.records.add(form)
      router.push("/signs/{id}")
    }
  >
    <RecordFields record={edit @draft} everyone={@everyone}/>
    <footer><button class="primary">"Save the sign"</button></footer>
  </form>
}

view RecordScreen(id: Text) at "/signs/{id}/record" in Shell {
  live record = await Server.records.get(id)
  live everyone = await Server.people.list()
  live decision = calls.deciding_on(@record)
  var draft = Draft.of(@record)

  <title>"Correct the record"</title>
  <header>
    <hgroup>
      <h1>"Correct the record"</h1>
      <p>
        "For a record that doesn't match the real sign. Changing a line's text, the number of lines or the customer voids its open alterations. Changing the room, name, place or colours voids nothing."
      </p>
    </hgroup>
    <button
      class="ghost"
      on.click={
        if await dialog.confirm("Remove {@record.name}?", accept: "Remove", is_destructive: true) {
          await Server.records.remove(id, @decision.seen)
          router.push("/signs")
        }
      }
    >
      <Icon name={icons.trash}/>"Remove the sign"
    </button>
  </header>
  <form
    edits={edit @draft}
    key={id}
    on.submit={
      await Server.records.correct(id, form)
      router.push("/signs/{id}")
    }
  >
    <RecordFields record={edit @draft} everyone={@everyone}/>
    <footer>
      <button class="primary">"Save the sign"</button>
      <button type="button" on.click={router.push("/signs/{id}")}>"Cancel"</button>
    </footer>
  </form>
}

view RecordFields(edit record: Draft<SignRecord>, everyone: [Person]) {
  // The sign's own customer may have become a painter since it was recorded.
  live chosen_id = @record.customer_id.text()
  live customers = everyone.filter(person => person.role is :customer or person.id == @chosen_id)
  live options = @customers.map(person => {
    combobox.Option { value: person.id, label: "{person.name} ({person.email})" }
  })

  <div class="halves">
    <div class="stack">
      <label>
        "Customer"
        <combobox.SelectField
          aria-label="Customer"
          value={edit @record.customer_id}
          options={@options}
        />
        <small>"Someone new? " <a href="/people">"Invite them"</a> " first."</small>
      </label>
      <Field label="Name of the sign" value={edit @record.name} placeholder="Shop front" required/>
      <Field
        label="Where it hangs"
        value={edit @record.place}
        placeholder="Opposite the lorry park, Madina"
      />
      <label>
        "Colours"
        <select value={edit @record.paint}>
          for choice in Paint.all { <option value={choice.name}>{choice.label}</option> }
        </select>
      </label>
      <RecordLines lines={edit @record.lines}/>
    </div>
    <div class="preview">
      <Board
        paint={@record.paint.value() else :yellow}
        lines={@record.lines.filter_map(line => preview(try line.value()))}
      />
    </div>
  </div>
}

fn preview(line: RecordLine) -> Line? { wording.fitted(line.text, line.room) }

view RecordLines(edit lines: Draft<List<RecordLine>>) {
  <p class="muted">
    "Copy each line exactly. Its room is how many characters it could hold, counting spaces."
  </p>
  for i, _ in @lines key i {
    <div class="record-line">
      <Field
        label="Line {i + 1}"
        class="lettering"
        value={edit @lines[i].text}
        autocomplete="off"
        spellcheck="false"
      />
      <Field
        label="Room"
        aria-label="Room on line {i + 1}"
        inputmode="numeric"
        value={edit @lines[i].room}
      />
    </div>
  }
  <div class="row">
    <button
      type="button"
      class="small"
      disabled={@lines.size >= max_lines}
      on.click={@lines.add().id.set(Random.below(1 << 50))}
    >
      "Add a line"
    </button>
    <button type="button" class="small" disabled={@lines.size <= 1} on.click={_ = @lines.pop()}>
      "Remove the last line"
    </button>
  </div>
}
