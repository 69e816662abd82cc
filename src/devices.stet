// Linux's device numbers.

pub data Device { major: Int, minor: Int }

// Splits a number as stat gives it. The major number's 12 bits lie in the middle of the minor's 20.
pub fn Device.of(number: u64) -> Device {
  bits = u32.wrap(number)
  Device { major: (bits >> 8) & 0xfff, minor: (bits & 0xff) | ((bits >> 12) & 0xf_ff00) }
}
