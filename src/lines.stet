// Turns spans of bytes into the lines that they fall in.
import ./ledger { Span }

// `text` has no line ending. `is_whole` says whether the spans cover all of the line.
pub data Line { number: Int, text: List<u8>, is_whole: Bool }

// A last line needn't end with a newline.
pub fn count(contents: [u8]) -> Int {
  endings = contents.count(byte => byte == '\n')
  if contents.is_empty() or contents.ends_with("\n") { endings } else { endings + 1 }
}

// Returns each line that has a byte in one of the spans, which are in order and don't overlap.
pub fn touched_by(contents: [u8], spans: [Span]) -> List<Line> {
  var found = List<Line>(), start = 0, number = 0
  while start < contents.size {
    (text, rest) = contents[start..].cut('\n')
    end = start + text.size + if rest is none { 0 } else { 1 }
    number += 1
    covered = bytes_covered(spans, start, end)
    if covered > 0 {
      is_whole = covered == end - start
      found.push(Line { number, text: text.strip_suffix("\r") else text, is_whole })
    }

    start = end
  }

  found
}

fn bytes_covered(spans: [Span], start: Int, end: Int) -> Int {
  var covered = 0
  for span in spans[spans.partition_point(span => span.end <= start)..] {
    if span.start >= end { break }
    covered += min(span.end, end) - max(span.start, start)
  }

  covered
}
