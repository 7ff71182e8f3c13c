// Adding many stations at once. The coordinator sees what would be added before it is.
import calls
import locale
import uploads
import widgets/dialog
import widgets/toasts
import ../../src/importing { Preview }

const example = "code,name,district,kind,address\nN-001,Alder School,North,Urban,2 Mill Road"

pub view ImportDialog(on.close) {
  var sheet = ""

  // A preview is kept with the text that it's of, so that an edit has to be checked again.
  var checked: (Text, Preview)? = none
  live preview = if @checked is some((text, found)) and text == @sheet { some(found) } else { none }

  fn open(files: List<File>) {
    file = files.first() else return
    @sheet = await Files.read_text(file) else fail calls.invalid(
      "That file can't be read. Save it as “CSV UTF-8”, or paste its cells here."
    )
  }

  fn submit() {
    text = copy @sheet
    if @preview is none {
      found = await Server.importing.preview(text)
      @checked = (text, found)
      return
    }

    added = await Server.importing.add_all(text)
    toasts.show("{added.with_noun("station was", "stations were")} added.", kind: :success)
    await on.close()
  }

  <dialog.Dialog aria-label="Import stations" class="roomy" on.close={on.close()}>
    <h2>"Import stations"</h2>
    <form on.submit={await submit()}>
      <p class="muted">
        "Paste cells from a spreadsheet, or drop a CSV file. The first line names the columns: code, name, district, kind and, if you like, address."
      </p>
      <uploads.DropZone on.files={await open(value)}>
        <textarea
          class="sheet"
          aria-label="Rows to import"
          placeholder={example}
          value={edit @sheet}
          required
          autofocus
        ></textarea>
      </uploads.DropZone>
      if @preview is some(found) { <Summary preview={found}/> }
      <footer>
        <uploads.FileButton
          class="apart"
          accept=".csv,.tsv,.txt"
          multiple={false}
          on.files={await open(value)}
        >
          "Choose a file"
        </uploads.FileButton>
        <button type="button" on.click={on.close()}>"Cancel"</button>
        <button class="primary" disabled={@preview?.added == 0}>
          if @preview is some(found) {
            "Add {found.added.with_noun("station", "stations")}"
          } else {
            "Check"
          }
        </button>
      </footer>
    </form>
  </dialog.Dialog>
}

view Summary(preview: Preview) {
  <div class="alert" role="status">
    <div>
      <strong>"{preview.added.with_noun("station is", "stations are")} ready to add."</strong>
      <ul>
        if not preview.new_districts.is_empty() {
          <li>"New districts: {locale.list(preview.new_districts)}"</li>
        }
        if not preview.new_kinds.is_empty() {
          <li>"New kinds: {locale.list(preview.new_kinds)}"</li>
        }
        if preview.skipped > 0 {
          <li>
            "{preview.skipped.with_noun("row is skipped, since its code is", "rows are skipped, since their codes are")} already listed"
          </li>
        }
      </ul>
    </div>
  </div>
}
