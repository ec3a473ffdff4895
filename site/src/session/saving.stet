// The logbook, as this browser keeps it.
import storage
import ../present
import ../rules/journal { Journal, read_journal }

live saved = storage.slot("journal", Journal {}, from_text: read_journal)
pub live logbook = @saved.value
pub live is_logbook_unreadable = @saved.is_unreadable

// Each find is saved at once, so that closing the page in the middle of a dive doesn't lose it.
pub fn write_down_finds() {
  memory = present.now.game.dive.memory()
  noticed = present.now.game.attention.noticed
  freed = present.now.game.dive.keepsakes
  @saved.change(it => it.record(memory, noticed, freed))
}
