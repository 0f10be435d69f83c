// Saves the hints as a spreadsheet, and reads them back from one.
import browser
import icons { Icon }
import uploads
import widgets/dialog
import widgets/toasts
import ../crew
import ../hints/sheet { Merged, NotAHintSheet, Replacement, ShiftedRow }

pub view SheetButtons() {
  <div class="row end">
    <button on.click={Files.download(File([sheet.write(crew.hints)], "site-words-hints.csv"))}>
      <Icon name={icons.download}/>"Save as a spreadsheet"
    </button>
    <uploads.FileButton
      accept=".csv,text/csv"
      multiple={false}
      on.files={for file in value { open_sheet(file) }}
    >
      <Icon name={icons.upload}/>"Open a spreadsheet"
    </uploads.FileButton>
  </div>
}

action open_sheet(file: File) {
  queue if running

  text = await Files.read_text(file)
    else return toasts.show("That file can't be read. Save it as “CSV UTF-8”.", kind: :error)

  merged = {
    if not await may_replace(sheet.replacements(crew.hints, text)) { return }
    crew.merge_sheet(text)
  } catch refusal {
    reason: Text = match refusal {
      NotAHintSheet(_) =>
        "That isn't a sheet of hints. Save one from here to see how it's laid out."
      ShiftedRow(row) =>
        "No hints were read, since the row for “{row.word.text()}” has text to the "
          + "right of the last language. A hint with a comma in it needs quotation marks around it."
    }

    return toasts.show(reason, kind: :error)
  }

  toasts.show(
    summary(merged),
    kind: if merged.unknown_words.is_empty() { :success } else { :warning },
  )
}

// A sheet has every language, so it may have older hints than the ones here.
fn may_replace(replacements: List<Replacement>) -> Bool {
  Replacement { language, word, before, after } = replacements.first() else return true
  await dialog.confirm(
    "Replace {replacements.size.with_noun("hint", "hints")}?",
    detail: "For example, “{word.text()}” in {language} is “{before}” here, and “{after}” in the sheet.",
    accept: "Replace",
    is_destructive: true,
  )
}

fn summary(merged: Merged) -> Text {
  read = "Read {merged.hint_count.with_noun("hint", "hints")}."
  first = merged.unknown_words.first() else return read
  rows = merged.unknown_words.size.with_noun("row", "rows")
  "{read} Skipped {rows} that the drill has no word for, such as “{first}”."
}
