import browser
import icons { Icon }
import json
import extra/data_table/clipboard_text
import widgets/dialog
import widgets/menus
import widgets/toasts
import ../rules/plan { Plan }
import ../rules/sample
import ../rules/sheet
import ../rules/words
import ../state/timetable

var files_opened = 0

pub view FileMenu() {
  // The claim in app.stet says when replace_plan may be called, and nothing here gets around it.
  claim never uses timetable.save except [replace_plan]

  <menus.Menu class="ghost">
    view label() { <Icon name={icons.folder}/>"File" }
    <menus.MenuItem on.click={Window.click_match("#plan-file", 0)}>"Open a file…"</menus.MenuItem>
    <menus.MenuItem on.click={download()}>"Save as a file"</menus.MenuItem>
    <menus.MenuItem on.click={copy_sheet()}>"Copy for a spreadsheet"</menus.MenuItem>
    <menus.MenuItem on.click={Window.print()}>"Print"</menus.MenuItem>
    <hr/>
    <menus.MenuItem on.click={clear()}>"Clear trains and connections"</menus.MenuItem>
    <menus.MenuItem on.click={restore()}>"Restore the sample"</menus.MenuItem>
  </menus.Menu>

  // A new key replaces the field, so that the same file can be chosen again.
  <input
    type="file"
    id="plan-file"
    aria-label="File to open"
    accept=".json"
    hidden
    key={@files_opened}
    on.change={for file in event.files { open(file) }}
  />
}

fn ask_to_replace(next: Plan, question: Str, yes: Str, news: Str) {
  current = copy timetable.plan
  if next == current { return toasts.show("That's what is already here.") }
  detail = words.replacement(current, next)
  if not timetable.is_sample()
      and not await dialog.confirm(question, detail: detail, accept: yes, is_destructive: true) {
    return
  }

  // The yes was for the timetable that was here when the question was asked.
  if timetable.plan != current { return timetable.say_edit_is_refused() }
  replace_plan(next, news)
}

fn replace_plan(next: Plan, news: Str) {
  if timetable.commit(next) { toasts.show("{news} Undo returns to what you had.") }
}

action clear() {
  skip if running

  empty = Plan { ..timetable.plan, services: Map(), connections: Map() }
  await ask_to_replace(empty, "Clear the timetable?", "Clear", "Cleared.")
}

action restore() {
  skip if running

  await ask_to_replace(sample.plan(), "Restore the sample?", "Restore", "The sample is back.")
}

fn download() {
  current = timetable.plan
  Files.download(File([json.encode(current)], "{current.line.name}.json"))
}

action open(file: File) {
  queue if running

  text = (await Files.read_text(file)) else ""
  if json.try_decode<Plan>(text) is some(opened) {
    name = opened.line.name
    await ask_to_replace(opened, "Open {name}?", "Open", "Opened {name}.")
  } else {
    toasts.show("That isn't a timetable that this page can read.", kind: :error)
  }

  // This waits for the answer, since a question is withdrawn if the field that led to it goes.
  @files_opened += 1
}

action copy_sheet() {
  skip if running

  is_copied = await Clipboard.write(clipboard_text.write(sheet.rows_of(timetable.day_as_saved)))
  toasts.show(if is_copied { "Copied." } else { "This browser wouldn't copy it." })
}
