// Tells logs from their copies, whose lines would otherwise count twice.

pub data File { name: Text, contents: List<u8> }

// The files so far that are worth reading, in the order in which they were added.
pub type Originals { pub readonly files: List<File> = [] }
  // None is the same as another, or the beginning of one.
  claim every at, one in @files {
    every other_at, other in @files {
      at == other_at or not other.contents.starts_with(one.contents)
    }
  }

pub fn Originals.new() -> Originals { Originals {} }

pub spec fn Originals.covers(self, contents: [u8]) -> Bool {
  any file in @files { file.contents.starts_with(contents) }
}

// Of identical files, the first is kept.
pub fn Originals.add(edit self, take file: File) {
  // Nothing goes missing: a file is only left out for one that begins with all of it.
  claim @covers(file.contents)
  claim every contents: List<u8> {
    if (old self).covers(contents) { @covers(contents) }
  }

  if @files.any(kept => kept.contents.starts_with(file.contents)) { return }
  @files.retain(kept => not file.contents.starts_with(kept.contents))
  @files.push(file)
}
