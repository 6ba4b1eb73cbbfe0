import browser
import icons { Icon }
import json
import extra/data_table/clipboard_text
import widgets/menus
import widgets/toasts
import ../rules/plan { Plan }
import ../rules/sample
import ../rules/sheet
import ../state/timetable

var files_opened = 0

pub view FileMenu() {
  // The claim in app.stet says when replace_plan may be called, and nothing here gets around it.
  claim never uses timetable.save except [replace_plan]

  <menus.Menu class="ghost">
    view label() { <Icon name={icons.folder}/>"File" }
    <menus.MenuItem on.click={Window.click_match("#plan-file", 0)}>"Open a file…"</menus.MenuItem>
    <menus.MenuItem on.click={download()}>"Save as a file"</menus.MenuItem>
    <menus.MenuItem on.click={copy_sheet()}>"Copy for a spreadsheet"</menus.MenuItem>
    <menus.MenuItem on.click={Window.print()}>"Print"</menus.MenuItem>
    <hr/>
    <menus.MenuItem on.click={clear()}>"Clear trains and connections"</menus.MenuItem>
    <menus.MenuItem on.click={replace_plan(sample.plan(), "The sample is back.")}>
      "Restore the sample"
    </menus.MenuItem>
  </menus.Menu>

  // A new key replaces the field, so that the same file can be chosen again.
  <input
    type="file"
    id="plan-file"
    aria-label="File to open"
    accept=".json"
    hidden
    key={@files_opened}
    on.change={for file in event.files { open(file) }}
  />
}

fn replace_plan(next: Plan, news: Str) {
  if next == timetable.today.plan { return toasts.show("That's what is already here.") }
  if timetable.commit(next) { toasts.show("{news} Undo returns to what you had.") }
}

fn clear() {
  replace_plan(Plan { ..timetable.today.plan, services: Map(), connections: Map() }, "Cleared.")
}

fn download() {
  current = timetable.today.plan
  Files.download(File([json.encode(current)], "{current.line.name}.json"))
}

action open(file: File) {
  queue if running

  text = (await Files.read_text(file)) else ""
  @files_opened += 1
  match json.try_decode<Plan>(text) {
    some(opened) => replace_plan(opened, "Opened {opened.line.name}.")
    none => toasts.show("That isn't a timetable that this page can read.", kind: :error)
  }
}

action copy_sheet() {
  skip if running

  is_copied = await Clipboard.write(clipboard_text.write(sheet.rows_of(timetable.today)))
  toasts.show(if is_copied { "Copied." } else { "This browser wouldn't copy it." })
}
