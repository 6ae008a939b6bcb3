// Starting another sheet, opening one from a file, and taking this one away.
import browser
import icons { Icon }
import uploads
import widgets/menus { Menu, MenuItem }
import widgets/toasts
import ../rules/csv_files { Unreadable }
import ../rules/examples { Example }
import ../rules/journal
import ../rules/sheet { Sheet }
import ../state

// This is many times the size of the fullest sheet.
const max_file_bytes = 1_000_000

pub view FileTools() {
  <Menu class="ghost">
    view label() { <Icon name={icons.file_plus}/>"New" }
    for example in Example.all {
      <MenuItem on.click={state.open(example.sheet())}>{example.label}</MenuItem>
    }
  </Menu>
  <uploads.FileButton
    class="ghost"
    accept=".csv,text/csv"
    multiple={false}
    on.files={for file in value { open_file(file) }}
  >
    <Icon name={icons.folder_open}/>"Open CSV"
  </uploads.FileButton>
  <Menu class="primary">
    view label() { <Icon name={icons.download}/>"Export" }
    <MenuItem disabled={state.outcome is not some(:settled(_))} on.click={download_results()}>
      "Results as CSV"
    </MenuItem>
    <MenuItem disabled={state.closing is not :booked(_)} on.click={download_schedule()}>
      "Schedule as CSV"
    </MenuItem>
    <MenuItem disabled={state.closing is not :booked(_)} on.click={download_journal()}>
      "Journal as CSV"
    </MenuItem>
    <MenuItem on.click={download(csv_files.write_sheet(state.sheet), "")}>"Sheet as CSV"</MenuItem>
    <MenuItem on.click={Window.print()}>"Print"</MenuItem>
  </Menu>
}

pub view FileWarning() {
  if state.file_warning is some(warning) {
    <div class="alert warning" id="uncharged" role="alert">
      <p>{warning}</p>
      <button class="small" aria-label="Dismiss warning" on.click={state.dismiss_warning()}>
        "Dismiss"
      </button>
    </div>
  }
}

action open_file(file: File) {
  queue if running

  sheet = await read_file(file) catch error {
    toasts.show("{Files.name(file)} wasn't opened. {error.reason}", kind: :error, duration: 15s)
    return
  }

  state.open(sheet)
}

fn read_file(file: File) -> Sheet fails Unreadable {
  if Files.size(file) > max_file_bytes {
    fail Unreadable { reason: "It's too large to be a sheet." }
  }

  text = await Files.read_text(file)
    else fail Unreadable { reason: "Save it as “CSV UTF-8” first." }
  name = Files.name(file)
  csv_files.read_sheet(name.strip_suffix(".csv") else name, text)
}

fn download_results() {
  some(:settled(charges)) = state.outcome else return
  download(csv_files.write_results(state.sheet, charges), " - results")
}

fn download_schedule() {
  :booked(booking) = state.closing else return
  download(csv_files.write_schedule(state.sheet, booking), " - schedule")
}

fn download_journal() {
  :booked(booking) = state.closing else return
  download(csv_files.write_journal(state.sheet, booking), " - journal")

  // The schedule says this too, but it's far down the page from the menu.
  if journal.missing_codes(state.sheet, booking) is some(warning) {
    toasts.show("Exported. {warning}", duration: 15s)
  }
}

fn download(text: Str, suffix: Str) {
  title = if state.sheet.title.is_blank() { "Cost sheet" } else { state.sheet.title }

  // Excel only reads a file as UTF-8 if it begins with this mark.
  Files.download(File(["\u{feff}{text}"], "{title}{suffix}.csv"))
}
