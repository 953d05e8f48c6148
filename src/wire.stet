// The bytes that cross the line.
must not panic

pub const nak: u8 = 0x15          // asks for a block again, or for a transfer with 8-bit sums
pub const crc_request: u8 = 0x43  // the letter C, which asks for a transfer with CRCs

// The checksum that ends each block. A receiver chooses one by sending its invitation.
pub table Check | invitation: u8 | size: Size {
  crc           | crc_request    | 2
  sum           | nak            | 1
}
