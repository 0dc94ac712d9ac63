// The early part of a long pipe's text, which is kept out of memory unless a report needs it.
import ./linux { Borrowed, Linux }
import ./transcript

// The bytes that were dropped come first, then those in `file`, and then `unsaved`.
pub type Overflow {
  dropped: Size = 0,
  dropped_endings: Size = 0,
  file: Borrowed? = none,
  saved: Size = 0,
  unsaved: List<u8> = [],  // If the disk won't take them, they stay in memory after all.
}

pub fn Overflow.new() -> Overflow { Overflow {} }

// Text that can't have been stolen only counts toward the numbers of later lines. Any other goes to
// a file in `folder` that has no name.
pub fn Overflow.add(edit self, text: [u8], may_be_stolen: Bool, folder: [u8]) {
  if not @unsaved.is_empty() {
    @unsaved.extend(text)
  } else if not may_be_stolen and @file is none {
    @dropped += text.size
    @dropped_endings += text.count(byte => byte == '\n')
  } else {
    if @file is none { @file = Linux.make_scratch(folder) }
    if @file is some(file) and Linux.append(file, text) {
      @saved += text.size
    } else {
      @unsaved = @take_back() + text
    }
  }
}

// Frees the disk, which the script may need.
fn Overflow.take_back(edit self) -> List<u8> {
  file = @file.take() else return []
  var text = Linux.read_from(file, 0)
  Linux.give_up(file)
  text.truncate(replace(edit @saved, 0))
  text
}

// What was dropped comes back with its size and its count of lines.
pub fn Overflow.into_text(take self) -> List<u8> {
  var text = List.filled(@dropped_endings, u8('\n'))
  text.grow_to(@dropped, transcript.unknown)
  text.append(@take_back())
  text.append(take @unsaved)
  text
}

pub fn Overflow.discard(take self) {
  if @file is some(file) { Linux.give_up(file) }
}
