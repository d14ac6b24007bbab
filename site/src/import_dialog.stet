// Takes a wage sheet that's pasted, chosen or dropped. A file's text goes in the same field, so a
// row that's refused can be corrected there.
import calls
import time { YearMonth }
import uploads
import widgets/dialog
import widgets/toasts
import ../../src/wage_sheet

const example = "Card,Name,Line,Grade,Pay\nK-0101,Shirin Akter,Sewing A,3,15420"

// The server turns away a request of over 2 MB, with a 413, before the import sees it.
const too_large = "Nobody was added, because the sheet is too large. Import it in parts, each under the same headings, or drop the columns that aren't used."

// The caller holds the sheet, so that Escape or a click outside doesn't lose it. Those send
// `on.close`. Once the sheet has been added or canceled, this sends `on.finish`.
pub view ImportDialog(month: YearMonth, edit sheet: Text, on.close, on.finish) {
  action load(files: List<File>) {
    restart if running

    file = files.first() else return
    @sheet = await Files.read_text(file)
      else fail calls.invalid("That file can't be read. Save it as “CSV UTF-8”, and try again.")
  }

  <dialog.Dialog class="import" aria-label="Import a wage sheet" on.close={on.close()}>
    <h2>"Import a wage sheet"</h2>
    <form
      data-never-store=""
      on.submit={
        count = await Server.wage_sheet.add(month, form) catch error {
          fail if error.status == 413 { calls.invalid(too_large, field: "sheet") } else { error }
        }

        toasts.show("Added {count.with_noun("worker", "workers")}.", kind: :success)
        await on.finish()
      }
    >
      <p class="muted">
        "Paste cells from a spreadsheet, or choose a CSV file. The first row needs the headings Card, Name, Line, Grade and Pay, in any order. Other columns are ignored."
      </p>
      <uploads.DropZone on.files={load(value)}>
        <label>
          "Wage sheet"
          <textarea
            name="sheet"
            value={edit @sheet}
            placeholder={example}
            spellcheck="false"
            required
          ></textarea>
        </label>
      </uploads.DropZone>
      <footer>
        <uploads.FileButton accept=".csv,.tsv,.txt" multiple={false} on.files={load(value)}>
          "Choose a file"
        </uploads.FileButton>
        <button type="button" on.click={on.finish()}>"Cancel"</button>
        <button class="primary">"Add these workers"</button>
      </footer>
    </form>
  </dialog.Dialog>
}
