// What this device has saved: the workers, each with their drill, and the office's hints.
import json { Json }
import page
import storage
import unicode
import ./hints/sheet
import ./names
import ./rules/learner { Learner, Step }
import ./rules/words { Word }

// A worker whose language is "" gets pictures alone.
pub data Worker { key id: Text, name: Text, language: Text, learner: Learner }
Worker is Json

live saved_workers = storage.records<Worker>("workers")
live saved_hints = storage.slot("hints", sheet.starter())

pub live is_loading = @saved_workers.is_loading
pub live workers = @saved_workers.all.values().sorted_by(worker => unicode.name_key(worker.name))
pub live unreadable_count = @saved_workers.unreadable.size

// A browser's block on saving covers the hints too, though only the workers' records can tell.
pub live is_blocked = @saved_workers.is_unavailable
pub live has_every_worker = not @is_loading and not @is_blocked and @unreadable_count == 0
pub live hints = @saved_hints.value
pub live are_hints_unreadable = @saved_hints.is_unreadable

pub fn find(id: Str) -> Worker? { @saved_workers.all.get(id) }

pub fn has_name(name: Str) -> Bool { @workers.any(worker => names.are_alike(worker.name, name)) }

pub fn new_seed() -> Int { Random.below(1_000_000_000) }

// Returns the new worker's id.
pub fn enroll(name: Str, language: Str) -> Text {
  id = page.uuid()
  @saved_workers.set(id, Worker {
    id,
    name: unicode.trim_where(name, it => it.is_space()),
    language,
    learner: Learner(new_seed()),
  })

  id
}

// The round is saved at every step, so a reload can't wipe out a mistake or a look at a hint.
pub fn play(id: Str, step: Step) {
  @saved_workers.change(id, worker => worker.learner.apply(step))
}

pub fn set_language(id: Str, language: Str) {
  @saved_workers.change(id, worker => worker.language = language)
}

pub fn remove(id: Str) { @saved_workers.remove(id) }

pub fn set_hint(language: Str, word: Word, hint: Str) {
  @saved_hints.change(book => book.set_hint(language, word, hint))
}

// Returns the name that the language is kept under.
pub fn add_language(name: Str) -> Text { @saved_hints.change(book => book.add_language(name)) }

pub fn remove_language(language: Str) {
  @saved_hints.change(book => book.remove_language(language))
}

pub fn merge_sheet(text: Str) -> sheet.Merged {
  @saved_hints.change(book => sheet.merge(edit book, text))
}
