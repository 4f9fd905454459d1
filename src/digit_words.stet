// What the code that reads or writes eight digits at a time shares. A word has a digit in each
// byte.

// Eight of the character 0. These bits are all that a digit's character adds to its value.
pub const zero_digits: u64 = 0x3030_3030_3030_3030

// A word for each lane of a vector.
pub type Words = [u64; 8]
