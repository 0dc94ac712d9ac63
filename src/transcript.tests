test "what a reader was seen to get outweighs what was sent" {
  var transcript = Transcript.new()
  transcript.note_sent(0, "abcd")
  transcript.note_taken(2, "xy")
  expect transcript.into_text() == "xy".bytes
}

test "what was sent stands in for text that wasn't seen, as far as it's known" {
  var transcript = Transcript.new()
  transcript.note_sent(0, "abcd")
  transcript.note_sent(5, "f")
  transcript.note_taken(1, "a")
  expect transcript.upcoming(2) == "bc".bytes
  transcript.note_taken(4, "")
  transcript.note_taken(1, "f")
  expect transcript.into_text() == "abcd?f".bytes
}

type Length = Size where it <= 4
type Step = send(Length) | take_seen(Length) | take_unseen(Length) | keep | shed(Length)

test "if every write was seen, the text is right however it was read" (steps: List<Step>) {
  var transcript = Transcript.new(), stream = List<u8>(), taken = 0, shed = List<u8>()
  for step in steps {
    match step {
      :send(size) => {
        text = List.filled_by(size, i => u8.wrap(stream.size + i))
        transcript.note_sent(stream.size, text)
        stream.append(text)
      }
      :take_seen(wanted) | :take_unseen(wanted) => {
        text = stream[taken..].first_items(wanted)
        transcript.note_taken(text.size, if step is :take_seen(_) { text } else { [] })
        taken += text.size
      }
      :keep => transcript.keep()
      :shed(limit) => shed.append(transcript.shed_over(limit * 3) else [])
    }
  }

  expect shed + transcript.into_text() == stream[..taken]
}
