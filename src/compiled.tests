import ./helpers { sequence, tables_of }

fn sample() -> Tables {
  tables_of(["ı I", "i İ", "dead:^ none 😀"], "iİ ıI", [sequence("dead:^ i", 'î')], "ıî")
}

fn with_checksum(take file: List<u8>) -> List<u8> {
  file.put_le32(crc.crc32(0, file))
  file
}

test "a layout reads back" { expect decode(encode(sample())) == sample() }

test "a file with any one bit changed is refused" {
  file = encode(sample())
  for at in 0..file.size {
    for bit in 0..8 {
      var changed = copy file
      changed[at] ^= u8(1 << bit)
      if at < signature.size {
        expect decode(changed) fails :not_a_table
      } else {
        expect decode(changed) fails :damaged
      }
    }
  }
}

test "a file that's cut short or added to is refused" {
  file = encode(sample())
  for size in 0..signature.size { expect decode(file[..size]) fails :not_a_table }
  for size in signature.size..file.size { expect decode(file[..size]) fails :damaged }
  expect decode(file + [0]) fails :damaged
}

test "a right checksum doesn't excuse what isn't tables" {
  expect decode(with_checksum(concat([signature, each("", "junk")]))) fails :damaged
}

test "a forged file is read or refused, without a panic" (at: u16, byte: u8) {
  var file = encode(sample())
  file.truncate(file.size - checksum_size)
  file[Int(at) % file.size] = byte
  _ = decode(with_checksum(file)) catch _ { return }
}
