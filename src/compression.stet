// Recognizes a compressed file by its first bytes, whatever its name is.

// Returns the command that unpacks these contents, or none if they aren't compressed.
pub fn tool_to_unpack(contents: [u8]) -> Text? {
  match contents {
    [0x1f, 0x8b, ..] => "gunzip"
    [0xfd, '7', 'z', 'X', 'Z', 0, ..] => "unxz"

    // "BZh" alone could be text, so the mark of a first block, or of the end, has to follow.
    ['B', 'Z', 'h', '1'..='9', 0x31, 0x41, 0x59, 0x26, 0x53, 0x59, ..] => "bunzip2"
    ['B', 'Z', 'h', '1'..='9', 0x17, 0x72, 0x45, 0x38, 0x50, 0x90, ..] => "bunzip2"
    [0x28, 0xb5, 0x2f, 0xfd, ..] => "unzstd"
    [0x50..=0x5f, 0x2a, 0x4d, 0x18, ..] => "unzstd"  // a skippable frame, as pzstd writes first
    else => none
  }
}
