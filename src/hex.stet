// Numbers in hex, as a map may write them.

pub fn byte(value: u8) -> Text { "0x{value.hex(2).upper_ascii()}" }

// An offset in the file, or a pointer.
pub fn address(value: Int) -> Text { "0x{value.hex(4).upper_ascii()}" }

expect byte(0x0A) == "0x0A"
expect address(0xAB) == "0x00AB" and address(0x3FFFFF) == "0x3FFFFF"
