// The ids that the front desk chooses, and the keys that the broker hands out.
import sha256

// There are no capitals, so that "12A" and "12a" can't be taken for two rooms.
pub type Id = Text where is_id(it), "must be 1 to 40 of a-z, 0-9, - and _"
pub type StayId = Id
pub type RoomId = Id
pub type DeviceId = Id

fn is_id(text: Str) -> Bool {
  1 <= text.size <= 40 and text.bytes.all(c => c is 'a'..='z' | '0'..='9' | '-' | '_')
}

// The broker keeps a key's hash, and never the key.
pub type KeyHash = [u8; 32]

pub fn hash_key(key: Str) -> KeyHash { sha256.sha256(key) }
