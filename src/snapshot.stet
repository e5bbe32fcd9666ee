// All that's kept of a game between sittings, and the bytes that it's kept as: a heading, the
// snapshot in Stet's binary format, and a CRC-32 of both.
import bytes { Bytes }
import crc
import ./mountain { Mountain }
import ./seasons { Season }
import ./spots { Spot }

// Later versions have to read this and every type in it, so saved/ has a record of them.
pub data Snapshot { mountain: Mountain, cursor: Spot, season: Season, summit_year: Int? }

Snapshot is Bytes { is_saved = true }

pub table Flaw | reason: Str {
  not_a_game   | "it isn't a saved game"
  damaged      | "the saved game is damaged"
  unknown      | "the saved game is damaged, or needs a later version"
}

pub const heading = "Raising the Tree Line\n"
const checksum_size = 4

pub fn Snapshot.encode(self) -> List<u8> { sealed(bytes.encode(self)) }

// The reader tests the claims of each type that it reads, so no file can break a mountain's rules.
pub fn decode(contents: [u8]) -> Snapshot {
  snapshot = bytes.try_decode<Snapshot>(unsealed(contents)) else fail Flaw.unknown

  // Soil is never lost, and `soil_line` counts on there being some.
  if not snapshot.mountain.plots.any(plot => plot.has_soil) { fail Flaw.damaged }
  if not snapshot.mountain.can_take_all_back() { fail Flaw.damaged }
  snapshot
}

fn sealed(body: [u8]) -> List<u8> {
  var contents = concat([heading, body])
  contents.put_le32(crc.crc32(0, contents))
  contents
}

fn unsealed(contents: [u8]) -> [u8] {
  if not contents.starts_with(heading) { fail Flaw.not_a_game }
  end = contents.size - checksum_size
  if end < heading.size or contents.le32(end) != crc.crc32(0, contents[..end]) { fail Flaw.damaged }
  contents[heading.size..end]
}

fn opened(contents: [u8]) -> Snapshot? {
  decode(contents) catch _ { none }
}

pub proof fn a_changed_byte_is_refused(contents: [u8], changed: [u8], at: Int, byte: u8) {
  require 0 <= at < contents.size and byte != contents[at]
  require changed == contents.with_item_at(at, byte)
  claim opened(contents) is none or opened(changed) is none

  if at < contents.size - checksum_size {
    crc.crc32_shows_change(0, contents[..contents.size - checksum_size], at, byte)
  }
}
