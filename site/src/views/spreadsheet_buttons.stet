// Exports the deals as CSV, and imports them.
import browser
import page
import uploads { FileButton }
import widgets/toasts
import ../rules/spreadsheet
import ../state/calendar
import ../state/deals
import ../state/edits
import ../state/focus

pub view SpreadsheetButtons(on.done) {
  var problem: Text? = none

  action import_file(file: File) {
    skip if running

    reason: Text? = if await Files.read_text(file) is some(text) {
      import_text(text)
    } else {
      "Save the file as CSV in UTF-8."
    }

    @problem = reason.map(sentence => "Nothing was imported. {sentence}")
    if @problem is none { await on.done() }
  }

  fn export_deals() {
    if deals.shown is some(pipeline) {
      Files.download(File([spreadsheet.write(pipeline.deals)], "deals-{calendar.today}.csv"))
    } else {
      @problem = "Nothing was exported. Your saved deals couldn't be read."
    }
  }

  <div class="row">
    <button on.click={export_deals()}>"Export CSV"</button>
    <FileButton accept=".csv" multiple={false} on.files={for file in value { import_file(file) }}>
      "Import CSV"
    </FileButton>
  </div>
  if @problem is some(problem) {
    <p class="alert danger" role="alert">{problem}</p>
  }
}

// Returns what's wrong with the text, or none if it has been imported.
fn import_text(text: Str) -> Text? {
  pipeline = deals.usable_now() else return deals.refusal
  found = spreadsheet.read(text, pipeline, page.uuid(), listed: focus.owners) catch problem {
    return "Line {problem.line}: {problem.reason}"
  }

  if found.is_empty() { return "The file has no deals." }
  added = found.count(deal => pipeline.find(deal.id) is none)
  updated = found.count(deal => not pipeline.deals.has(deal)) - added
  if edits.put_all(found) == :refused { return deals.refusal }
  summary = "Added {added.with_noun("deal", "deals")} and updated {updated}"
  if deals.saving == :saved {
    toasts.show("{summary}.", kind: :success)
  } else {
    toasts.show("{summary}, but that isn't saved, and a reload would lose it.", kind: :warning)
  }

  none
}
