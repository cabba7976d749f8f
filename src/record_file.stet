// The bytes of record.bin: the encoded record, its CRC-32, and a mark that says it has one. Without
// the checksum, most damage would read as another record, with other ids, versions or settings.
import bytes
import crc
import ./record { Record }

const mark: [u8] = "owed:crc"

pub fn encode(record: Record) -> List<u8> {
  // What's saved reads back as the same record.
  claim bytes.is_copy(decode(result), record)

  add_checksum(bytes.encode(record))
}

// Returns none if the bytes are damaged.
pub fn decode(saved: [u8]) -> Record? { bytes.try_decode<Record>(try strip_checksum(saved)) }

fn add_checksum(take body: List<u8>) -> List<u8> {
  claim strip_checksum(result) is some(kept) and kept == old body

  body.put_be32(crc.crc32(0, body))
  body.extend(mark)
  body
}

fn strip_checksum(saved: [u8]) -> [u8]? {
  // Earlier releases saved just the record. A damaged mark isn't taken for one of those, since it
  // leaves bytes over when the record is decoded.
  checked = saved.strip_suffix(mark) else return saved
  size = try Size.of(checked.size - 4)
  if checked.be32(size) == crc.crc32(0, checked[..size]) { checked[..size] } else { none }
}
