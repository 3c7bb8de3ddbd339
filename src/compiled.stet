// The compiled file: a signature, the tables in Stet's binary format, and a CRC-32 of both.
import bytes
import crc
import ./layout { Tables }

// The last byte is the version of this framing.
const signature = "KLAY\u{1}"
pub const signature_size = signature.size
const checksum_size = 4

pub table Unreadable | message: Str {
  not_a_table        | "this isn't a compiled layout"
  damaged            | "the compiled layout is damaged"
}

pub fn encode(tables: Tables) -> List<u8> {
  var file = copy signature.bytes
  file.extend(bytes.encode(tables))
  file.put_le32(crc.crc32(0, file))
  file
}

// It needs only the first `signature_size` bytes of a file, and the rest may be damaged.
pub fn begins_as_table(file: [u8]) -> Bool { file.starts_with(signature) }

pub fn decode(file: [u8]) -> Tables {
  claim never panics

  // Nothing is read from a file whose checksum is wrong.
  claim if succeeds {
    file.size >= 4 and file.le32(file.size - 4) == crc.crc32(0, file[..file.size - 4])
  }

  if not begins_as_table(file) { fail Unreadable.not_a_table }

  end = file.size - checksum_size
  if end < signature.size or file.le32(end) != crc.crc32(0, file[..end]) { fail Unreadable.damaged }
  bytes.try_decode<Tables>(file[signature.size..end]) else fail Unreadable.damaged
}

pub proof fn reads_back(tables: Tables) { claim decode(encode(tables)) == tables }
