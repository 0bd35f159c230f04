// What the browser keeps between visits.
import storage
import ./rules/game { Finish }
import ./rules/house { Level }
import ./rules/records { NewRecords, Records }

live records_slot = storage.slot("records", Records(), from_text: Records.read)
pub live bests = @records_slot.value

live muted_slot = storage.slot("muted", false)
pub live is_muted = @muted_slot.value

pub fn toggle_sound() { @muted_slot.set(not @is_muted) }

pub fn add_finish(level: Level, finish: Finish) -> NewRecords {
  @records_slot.change(it => it.add(level, finish))
}
