// Bringing deliveries in, keeping a copy of the book, and starting over.
import browser
import json
import uploads { DropZone, FileButton }
import widgets/dialog
import ../rules/audit { read_backup }
import ../rules/book { Book }
import ../rules/sample { sample_book }
import ../rules/spreadsheet
import ../rules/words
import ../state/calendar
import ../state/commands
import ../state/office
import ../state/replacing

pub view FilesDialog(on.close) {
  var problem: Text? = none

  action import_deliveries(file: File) {
    queue if running

    if not await replacing.leave_sample() { return }
    text = await Files.read_text(file) else {
      @problem = "Nothing was added. Save the sheet as “CSV UTF-8”, and try again."
      return
    }

    if words.problem_with(() => commands.import_deliveries(text)) is some(reason) {
      @problem = "Nothing was added. {reason}"
      return
    }

    await on.close()
  }

  fn import_one(files: [File]) {
    if files is [file] { import_deliveries(file) } else { @problem = "Add one file at a time." }
  }

  action restore(file: File) {
    skip if running

    text = (await Files.read_text(file)) else ""
    restored = read_backup(text) catch reason {
      @problem = words.bad_backup(reason)
      return
    }

    replace_with(restored, "the backup")
  }

  action replace_with(next: Book, name: Text) {
    skip if running

    is_replaced = await replacing.replace_book(next, name) catch refusal {
      @problem = words.refusal(refusal)
      return
    }

    if is_replaced { await on.close() }
  }

  <dialog.Dialog aria-label="Files" class="topics" on.close={on.close()}>
    <h2>"Files"</h2>
    <h3>"Deliveries from a spreadsheet"</h3>
    <DropZone class="empty" on.files={import_one(value)}>
      <p>"Drop a CSV file here, with a row for each delivery and dates such as 2027-03-01."</p>
      <div class="row">
        <FileButton accept=".csv" multiple={false} on.files={import_one(value)}>
          "Choose a CSV file"
        </FileButton>
        <button
          class="ghost"
          on.click={Files.download(File([spreadsheet.template()], "deliveries.csv"))}
        >
          "Download the template"
        </button>
      </div>
    </DropZone>
    <h3>"The whole book"</h3>
    <p>"It's saved only in this browser, so keep a backup."</p>
    <div class="row backup">
      <button
        on.click={Files.download(File([json.encode(office.book)], "cocoa-{calendar.today}.json"))}
      >
        "Download a backup"
      </button>
      <FileButton accept=".json" multiple={false} on.files={for file in value { restore(file) }}>
        "Restore a backup"
      </FileButton>
      <button on.click={replace_with(Book(), "an empty one")}>"Start an empty book"</button>
      <button on.click={replace_with(sample_book(calendar.today), "the sample")}>
        "Load the sample"
      </button>
    </div>
    if @problem is some(message) { <p class="alert danger problem" role="alert">{message}</p> }
    <footer><button on.click={on.close()}>"Close"</button></footer>
  </dialog.Dialog>
}
