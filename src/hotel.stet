// What the front desk has published. This is all that the broker saves.
import server/saved_state
import server/store
import ./ids { KeyHash, StayId }
import ./wire { Refusal }

pub data Stay { key: KeyHash }

pub type Hotel { pub readonly stays: store.Table<StayId, Stay> = store.Table() }

pub Hotel is store.Tables

pub Hotel is saved_state.Stored {
  fn rules(_before: Hotel, _after: Hotel, edit _tx: saved_state.Tx) {}
}

pub const database = saved_state.Database<Hotel>.new()

pub fn Hotel.new() -> Hotel { Hotel {} }

// ## Stays
// A change that fails is discarded whole, so these needn't undo their edits when they refuse.

pub fn Hotel.arrive(edit self, stay: StayId, key: KeyHash) {
  if @stays.has(stay) { fail Refusal.exists }
  @stays.insert(stay, Stay { key })
}

pub fn Hotel.check_out(edit self, stay: StayId) {
  @check_stay(stay)
  @stays.remove(stay)
}

fn Hotel.check_stay(self, stay: StayId) {
  if not @stays.has(stay) { fail Refusal.no_stay }
}
