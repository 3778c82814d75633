// The player's progress, which the browser keeps and every tab shares.
import storage
import ./rules/herd { Charge }
import ./rules/progress { Progress, read_save }
import ./rules/trail { Place }

live stored = storage.slot("progress", Progress(), from_text: read_save)
pub live progress = @stored.value

// What the player can add to a herd's record.
pub type Entry = charge(Charge) | hint | sparring_price

// Returns false if there was nothing to add, as when another tab has just paid the price.
pub fn add(entry: Entry, place: Place) -> Bool {
  @stored.change(it => {
    match entry {
      :charge(charge) => it.note_charge(place, charge)
      :hint => it.note_hint(place)
      :sparring_price => return it.pay_to_spar(place)
    }

    true
  })
}
