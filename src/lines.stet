// Turns spans of bytes into the lines that they fall in.
import ./ledger { Span }

// `text` is all of the line but its newline. `is_whole` says whether the spans cover the line.
pub data Line { number: Int, text: List<u8>, is_whole: Bool }

// A last line needn't end with a newline.
pub fn count(contents: [u8]) -> Int {
  claim result == if contents.is_empty() { 0 } else { number_at(contents, contents.size - 1) }

  endings = contents.count(byte => byte == '\n')
  if contents.is_empty() or contents.ends_with("\n") { endings } else { endings + 1 }
}

// The number of the line that has this byte. A newline belongs to the line that it ends.
pub spec fn number_at(contents: [u8], byte: Int) -> Int {
  contents[..min(max(byte, 0), contents.size)].count(each_byte => each_byte == '\n') + 1
}

pub spec fn is_covered(spans: [Span], byte: Int) -> Bool {
  any span in spans { span.start <= byte < span.end }
}

// Whether `line` has the number and the text of the one that starts at `start`.
pub spec fn starts_at(line: Line, contents: [u8], start: Int) -> Bool {
  is_line_at(line.text, contents, start) and line.number == number_at(contents, start)
}

// Whether a line starts at `start`, and `text` is all of it but its newline.
pub spec fn is_line_at(text: [u8], contents: [u8], start: Int) -> Bool {
  0 <= start < contents.size
    and (start == 0 or contents[start - 1] == '\n')
    and contents[start..].cut('\n').0 == text
}

// Whether `text` is the line that has this byte.
pub spec fn is_line_of(text: [u8], contents: [u8], byte: Int) -> Bool {
  any start in 0..contents.size {
    is_line_at(text, contents, start) and number_at(contents, start) == number_at(contents, byte)
  }
}

// Returns each line that has a byte in one of the spans.
pub fn touched_by(contents: [u8], spans: [Span]) -> List<Line> {
  proved require ledger.are_in_order(spans)

  // No line is listed unless the spans have some of it, and no such line is left out.
  claim every line in result {
    any byte in 0..contents.size {
      is_covered(spans, byte) and number_at(contents, byte) == line.number
    }
  }

  claim every byte in 0..contents.size {
    if is_covered(spans, byte) {
      any line in result { line.number == number_at(contents, byte) }
    }
  }

  // Each is listed once, in order, with its own text.
  claim every i in 1..result.size { result[i - 1].number < result[i].number }
  claim every line in result {
    any start in 0..contents.size { starts_at(line, contents, start) }
  }

  claim every line in result {
    line.is_whole == every byte in 0..contents.size {
      if number_at(contents, byte) == line.number { is_covered(spans, byte) }
    }
  }

  var found = List<Line>(), start = 0, number = 0
  while start < contents.size {
    invariant start == contents.size or number_at(contents, start) == number + 1
    invariant start == 0 or start == contents.size or contents[start - 1] == '\n'
    invariant every line in found { line.number <= number }

    (text, rest) = contents[start..].cut('\n')
    end = start + text.size + if rest is none { 0 } else { 1 }
    number += 1
    proof one_line(contents, start, end)
    covered = bytes_covered(spans, start, end)
    if covered > 0 {
      is_whole = covered == end - start
      found.push(Line { number, text, is_whole })
    }

    start = end
  }

  found
}

fn bytes_covered(spans: [Span], start: Int, end: Int) -> Int {
  proved require ledger.are_in_order(spans) and start < end
  claim (result > 0) == any byte in start..end { is_covered(spans, byte) }
  claim (result == end - start) == every byte in start..end { is_covered(spans, byte) }

  var covered = 0
  spec var reached = start  // Each byte before this has been counted, if it's covered.
  first = spans.partition_point(span => span.end <= start)
  for index in first..spans.size {
    invariant start <= reached <= end and 0 <= covered <= reached - start
    invariant every i in 0..index { min(spans[i].end, end) <= reached }
    invariant every i in index..spans.size { reached <= max(spans[i].start, start) }
    invariant (covered > 0) == any byte in start..reached { is_covered(spans, byte) }
    invariant (covered == reached - start)
      == every byte in start..reached { is_covered(spans, byte) }

    span = spans[index]
    if span.start >= end { break }
    covered += min(span.end, end) - max(span.start, start)
    spec reached = min(span.end, end)
  }

  covered
}

// The bytes up to and including the next newline have one number, and later ones have larger ones.
proof fn one_line(contents: [u8], start: Int, end: Int) {
  require 0 <= start < end <= contents.size
  require every byte in start..end - 1 { contents[byte] != '\n' }
  require end == contents.size or contents[end - 1] == '\n'
  claim every byte in start..end { number_at(contents, byte) == number_at(contents, start) }
  claim end == contents.size or number_at(contents, end) == number_at(contents, start) + 1
  claim every byte in end..contents.size { number_at(contents, byte) > number_at(contents, start) }
}
