// What the front desk has published. This is all that the broker saves.
import server/saved_state
import server/store
import ./ids { Id, KeyHash, StayId }
import ./wire { Number, Refusal }

pub data Stay { key: KeyHash }

// How a terminal's latest command ended, so that a copy of it gets the same reply.
pub data Receipt { number: Number, fingerprint: [u8; 32], outcome: Outcome }
pub type Outcome = done | gave_key(salt: List<u8>) | refused(Refusal)

pub type Hotel {
  pub readonly stays: store.Table<StayId, Stay> = store.Table(),
  pub receipts: store.Table<Id, Receipt> = store.Table(),
}

pub Hotel is store.Tables

pub Hotel is saved_state.Stored {
  fn rules(before: Hotel, after: Hotel, edit tx: saved_state.Tx) {
    numbers_rise = after.receipts.all_changes(before.receipts, (_, earlier, later) => {
      (earlier?.number else 0) < (later?.number else 0)
    })

    tx.guard_rule("a terminal's commands take effect once each, and in order", numbers_rise)
  }
}

pub const database = saved_state.Database<Hotel>.new()

pub fn Hotel.new() -> Hotel { Hotel {} }

// ## Stays
// A change that fails is discarded whole, so these needn't undo their edits when they refuse.

pub fn Hotel.arrive(edit self, stay: StayId, key: KeyHash) {
  if @stays.has(stay) { fail Refusal.exists }
  @stays.insert(stay, Stay { key })
}

pub fn Hotel.check_out(edit self, stay: StayId) {
  @check_stay(stay)
  @stays.remove(stay)
}

fn Hotel.check_stay(self, stay: StayId) {
  if not @stays.has(stay) { fail Refusal.no_stay }
}
