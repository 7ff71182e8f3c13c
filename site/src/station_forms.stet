// The dialogs that add a station, and edit or remove one.
import calls
import editing { Draft }
import text_search
import widgets/combobox
import widgets/dialog
import widgets/toasts
import ../../src/stations { Details, ListedStation }
import ./layout { Field }

const usual_kinds: List<Text> = ["Urban", "Rural", "Remote"]

// This stays open after each station, and keeps its district and kind for the next.
pub view NewStationDialog(listed: List<ListedStation>, on.close) {
  var draft = Draft<Details>.blank()

  <dialog.Dialog aria-label="Add a station" on.close={on.close()}>
    <h2>"Add a station"</h2>
    <form
      edits={edit @draft}
      key={0}
      on.submit={
        (district, kind) = (@draft.district.text(), @draft.kind.text())
        _ = await Server.stations.add(form)
        toasts.show("{@draft.name.text()} was added.", kind: :success)
        form.reset()
        editing.enter(edit @draft.district, district)
        editing.enter(edit @draft.kind, kind)
        Window.focus("station-code")
      }
    >
      <StationFields draft={edit @draft} listed={listed}/>
      <footer>
        <button type="button" on.click={on.close()}>"Done"</button>
        <button class="primary">"Add"</button>
      </footer>
    </form>
  </dialog.Dialog>
}

pub view StationEditor(station: ListedStation, listed: List<ListedStation>, on.close) {
  var draft = Draft.of(station.details)
  live decision = calls.deciding_on(station.details)

  fn remove() {
    question = "Remove {station.details.name}?"
    if await dialog.confirm(question, accept: "Remove", is_destructive: true) {
      await Server.stations.remove(station.id, @decision.seen)
      await on.close()
    }
  }

  <dialog.Dialog aria-label="Edit station" on.close={on.close()}>
    <h2>"Edit station"</h2>
    <form
      edits={edit @draft}
      key={station.id}
      on.submit={
        await Server.stations.update(station.id, form)
        await on.close()
      }
    >
      <StationFields draft={edit @draft} listed={listed}/>
      <footer>
        <button type="button" class="ghost danger apart" on.click={await remove()}>
          "Remove station"
        </button>
        <button type="button" on.click={on.close()}>"Cancel"</button>
        <button class="primary">"Save"</button>
      </footer>
    </form>
  </dialog.Dialog>
}

view StationFields(edit draft: Draft<Details>, listed: List<ListedStation>) {
  live districts = distinct(listed.map(it => it.details.district))
  live kinds = distinct(listed.map(it => it.details.kind) + usual_kinds)

  <div class="field-pair short-first">
    <Field label="Code" id="station-code" value={edit @draft.code} required autofocus/>
    <Field label="Name" value={edit @draft.name} required/>
  </div>
  <div class="field-pair">
    <LabelField label="District" part={edit @draft.district} known={@districts}/>
    <LabelField label="Kind" part={edit @draft.kind} known={@kinds}/>
  </div>
  <Field label="Address or directions (optional)" value={edit @draft.address}/>
}

// A field that offers the districts or kinds that are in use, and also takes a new one.
view LabelField(label: Str, edit part: Draft<stations.Label>, known: List<Text>) {
  live matches = known.filter(name => text_search.contains(name, @part.text()))

  <div>
    <label>
      {label}
      <combobox.Combobox
        text={@part.text()}
        options={@matches}
        form-part={edit @part}
        on.input={editing.enter(edit @part, value)}
        on.pick={editing.enter(edit @part, value)}
      >
        view row(name) { {name} }
      </combobox.Combobox>
    </label>
  </div>
}

fn distinct(names: [Text]) -> List<Text> {
  var seen = Set<Text>()
  names.filter(name => seen.add(name.lower_ascii()))
}
