test "hex digits are the usual ones, and read back" (number: u32) {
  expect to_hex(number).be_bytes()[..] == Int(number).hex(8).upper_ascii().bytes
  expect from_hex(to_hex(number)) == number
}

test "only upper-case hex digits are read, in every place" {
  for place in 0..8 {
    for byte in 0..256 {
      var digits = copy "09AF5C3E".bytes
      digits[place] = u8(byte)
      expect (from_hex(digits.load_be64(0)) is not none) == "0123456789ABCDEF".bytes.has(u8(byte))
    }
  }
}

test "septets hold seven bits each, lowest first" (number: u32) {
  expect are_septets(to_septets(number))
  for place in 0..5 {
    expect to_septets(number).le_bytes()[place] == 128 + (number >> (7 * place)) % 128
  }
}
