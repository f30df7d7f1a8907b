// Keeps the warehouse in one file, which is replaced whole or not at all. Runs take turns with it.
import bytes
import crc
import io
import ./warehouse { Warehouse }

pub type Unusable = not_set_up | damaged

// A file has this mark, a checksum and the warehouse. Older ones have only the warehouse.
const mark = "shelf-moves\n"

pub fn load(path: Path) -> Warehouse {
  saved = io.read(path) catch io.Error { reason: :missing, .. } { fail Unusable.not_set_up }
  decode(saved)
}

// Applies a change and saves it, unless it fails. Returns what the change returned.
pub fn change<T: Owned, E>(
  path: Path,
  if_missing: Warehouse?,
  apply: readonly fn(edit Warehouse) -> T fails E,
) -> T {
  var outcome: T? = none
  io.update(path, contents => {
    var house = if contents is some(saved) {
      decode(saved)
    } else {
      if_missing else fail Unusable.not_set_up
    }

    outcome = apply(edit house)
    encode(house)
  })

  outcome else panic("an update that succeeds has applied its change")
}

fn encode(house: Warehouse) -> List<u8> {
  body = bytes.encode(house)
  concat([mark, checksum(body), body])
}

fn decode(saved: [u8]) -> Warehouse {
  house = bytes.try_decode<Warehouse>(checked_body(saved)) else fail Unusable.damaged
  if not house.history.memory.is_possible() { fail Unusable.damaged }
  house
}

fn checked_body(saved: [u8]) -> [u8] {
  rest = saved.strip_prefix(mark) else return saved
  body = rest.slice(4, rest.size) else fail Unusable.damaged
  if not rest.starts_with(checksum(body)) { fail Unusable.damaged }
  body
}

fn checksum(body: [u8]) -> [u8; 4] { crc.crc32c(0, body).be_bytes() }
