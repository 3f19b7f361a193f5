// Logarithms with more places than a float has.
import big { Nat }
import ./factors { Positive }

// An error in the last of these binary places, times the largest power that an offset can have, is
// still less than 10^-30 cents.
pub const log_places = 192

// The number's logarithm to base 2, times 2^places. It may be up to 4 too small.
pub fn fine_log2(number: Positive, places: Int = log_places) -> Nat {
  require places >= log_places

  whole = Nat.from_u64(u64(number)).bit_length() - 1
  var log = Nat.from_u64(u64(whole))

  // `rest` is from 1 to 2, times 2^places. Squaring it moves its logarithm up by one place.
  var rest = Nat.from_u64(u64(number)).shl(places - whole)
  for _ in 0..places {
    rest = rest.mul(rest).shr(places)
    log = log.shl(1)
    if rest.has_bit(places + 1) {
      rest = rest.shr(1)
      log = log.add(Nat.from_u64(1))
    }
  }

  log
}

// These were worked out with 90 digits.
test "a logarithm has all but its last places right" {
  (number, expected) = each(
    (1, "0"),
    (2, "6277101735386680763835789423207666416102355444464034512896"),
    (3, "9948970863799582728239179164062120671617922870549371531328"),
    (1498307, "128774125869807275542090976909128426958469181833748892324568"),
    (9223372036854775807, "395457409329360888120672886295565391082902428256270610547433"),
  )

  exact = Nat.parse_decimal(expected) else panic("it's a number")
  expect exact.checked_sub(fine_log2(number))?.to_u64() is some(0..=4)
}

test "so it has with more places" (number: Positive) {
  places = each(192, 384, 768)
  finer = fine_log2(number, 2 * places).shr(places)
  expect finer.checked_sub(fine_log2(number, places))?.to_u64() is some(0..=3)
}
