// The text that came out of one pipe.
//
// It's copied from each reader's memory. Where that can't be done or trusted, as with a splice or a
// private process, what went into the pipe stands in for it.

pub const unknown: u8 = '?'

pub type Transcript {
  shed: Size = 0,  // how many bytes came before `kept`, and are now elsewhere
  kept: List<u8> = [],
  fresh: List<u8> = [],      // what has come out since, with `unknown` where it wasn't seen
  is_garbled: Bool = false,  // whether some of `fresh` is unknown or out of order
  sent: List<u8> = [],       // what went in after `kept`, as far as that's known without a gap
}

pub fn Transcript.new() -> Transcript { Transcript {} }

pub fn Transcript.size(self) -> Int { @shed + @kept.size + @fresh.size }

// Records that `size` bytes came out, which begin with `text`.
pub fn Transcript.note_taken(edit self, size: Size, text: [u8]) {
  require text.size <= size

  @fresh.extend(text)
  @fresh.grow_by(size - text.size, unknown)
  if text.size < size { @note_disorder() }
}

pub fn Transcript.note_disorder(edit self) { @is_garbled = true }

// Records that `text` went in, after `at` other bytes.
pub fn Transcript.note_sent(edit self, at: Size, text: [u8]) {
  if text.slice(@known_end() - at, text.size) is some(news) { @sent.extend(news) }
}

pub fn Transcript.forget_sent(edit self) { @sent.clear() }

// How many bytes are known, counting from the first that went in.
pub fn Transcript.known_end(self) -> Int { @shed + @kept.size + @sent.size }

// As many as are known of the next `size` bytes to come out.
pub fn Transcript.upcoming(self, size: Size) -> [u8] {
  @sent[min(@fresh.size, @sent.size)..].first_items(size)
}

// Makes up its mind about what has come out.
pub fn Transcript.keep(edit self) {
  known = min(@fresh.size, @sent.size)
  @kept.extend(if @is_garbled { @sent[..known] } else { @fresh[..known] })
  @kept.extend(@fresh[known..])
  @sent.remove_range(0, known)
  @fresh.clear()
  @is_garbled = false
}

// Once it has more than `limit` bytes, it gives up all but the latest, in which a line that's about
// to be stolen may have begun.
pub fn Transcript.shed_over(edit self, limit: Size) -> List<u8>? {
  if @fresh.size > limit { @keep() }
  if @kept.size <= limit { return none }

  latest = @kept.split_off(@kept.size - limit / 8)
  @shed += @kept.size
  replace(edit @kept, latest)
}

pub fn Transcript.into_text(take self) -> List<u8> {
  @keep()
  @kept
}
