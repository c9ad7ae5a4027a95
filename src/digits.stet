// The two ways in which a frame spells a 32-bit number without using a start marker. Both work on
// all of the digits at once, as the bytes of one word.

import ./format

const each_byte: u64 = 0x0101_0101_0101_0101

// Returns eight upper-case hex digits, with the first in the word's highest byte.
pub fn to_hex(number: u32) -> u64 {
  claim result.be_bytes() == format.hex(number)

  var nibbles = u64(number)
  nibbles = (nibbles | (nibbles <<% 16)) & 0x0000_ffff_0000_ffff
  nibbles = (nibbles | (nibbles <<% 8)) & 0x00ff_00ff_00ff_00ff
  nibbles = (nibbles | (nibbles <<% 4)) & 0x0f0f_0f0f_0f0f_0f0f

  // Adding 6 carries out of a nibble of 10 or more, and 7 characters lie between '9' and 'A'.
  letters = ((nibbles +% 6 * each_byte) >> 4) & each_byte
  nibbles +% 0x30 * each_byte +% letters *% 7
}

// Undoes to_hex, or returns none if any byte isn't an upper-case hex digit.
pub fn from_hex(word: u64) -> u32? {
  letters = (word >> 6) & each_byte
  var packed = (word +% letters *% 9) & 0x0f0f_0f0f_0f0f_0f0f
  packed = (packed | (packed >> 4)) & 0x00ff_00ff_00ff_00ff
  packed = (packed | (packed >> 8)) & 0x0000_ffff_0000_ffff
  number = u32.wrap(packed | (packed >> 16))
  if to_hex(number) == word { number } else { none }
}

pub proof fn hex_reads_back(number: u32) { claim from_hex(to_hex(number)) == number by bits }

// Returns five bytes that each hold seven bits of the number and have their top bit set. The lowest
// seven bits are in the word's lowest byte.
pub fn to_septets(number: u32) -> u64 {
  claim result.le_bytes() == format.septets(number) + [0, 0, 0]
  claim are_septets(result)

  bits = u64(number)
  0x80_8080_8080
    | (bits & 0x7f)
    | ((bits <<% 1) & 0x7f00)
    | ((bits <<% 2) & 0x7f_0000)
    | ((bits <<% 3) & 0x7f00_0000)
    | ((bits <<% 4) & 0x7f_0000_0000)
}

// Whether to_septets could have returned this word.
pub fn are_septets(word: u64) -> Bool { (word & ~u64(0x0f_7f7f_7f7f)) == 0x80_8080_8080 }
