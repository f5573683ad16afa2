// Long arithmetic, on numbers that are too many and too large to hold whole.
//
// A number is worked out one *digit* at a time, from the least up, and only a carry is kept from
// one digit to the next. A digit is hundreds of bits, so it's stored as several *limbs*.
import big

// A limb is whole bytes, and leaves room in an Int for a sum of three.
const limb_bytes = 7
const limb_bits = 8 * limb_bytes

// More limbs to a digit take more memory, and fewer make more digits to work out.
const digit_limbs = 8

pub type Limb = Int where 0 <= it < 1 << limb_bits

// The least limb comes first.
pub type Digit = [Limb; digit_limbs]

// What one digit of a sum passes on to the next. It's -1 if the sum has to borrow.
pub type Carry = i8 where -1 <= it <= 1

pub const zero: Digit = [0; digit_limbs]

pub fn of(small: Limb) -> Digit {
  var digit = zero
  digit[0] = small
  digit
}

// Sets `sum` to one digit of `base + high - low`, and updates the carry for the next.
pub inline fn add_difference(
  base: Digit,
  high: Digit,
  low: Digit,
  edit carry: Carry,
  edit sum: Digit,
) {
  var limb_carry = Int(carry)
  for i in 0..digit_limbs {
    limb_sum = base[i] + high[i] - low[i] + limb_carry
    sum[i] = limb_sum & ((1 << limb_bits) - 1)
    limb_carry = limb_sum >> limb_bits
  }

  carry = Carry(limb_carry)
}

// Returns the number that has these digits, of which the least comes first.
pub fn join(digits: [Digit]) -> big.Nat {
  var bytes = List<u8>()
  for digit in digits {
    for limb in digit { bytes.extend(u64(limb).le_bytes()[..limb_bytes]) }
  }

  bytes.reverse()
  big.Nat.from_bytes(bytes)
}

// Multiplies by halves, so that few of the products are large.
pub fn product(factors: [big.Nat]) -> big.Nat {
  claim terminates

  match factors {
    [] => big.Nat.from_u64(1)
    [only] => only
    // allow(deep-input): each call halves the list.
    else => product(factors[..factors.size / 2]).mul(product(factors[factors.size / 2..]))
  }
}
