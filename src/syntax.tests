// Each way to end a line, from the Unicode Standard's "Newline Guidelines" (section 5.8).
table Ending          | text: Str {
  lf                  | "\n"
  cr_lf               | "\r\n"
  cr                  | "\r"
  vertical_tab        | "\u{b}"
  form_feed           | "\u{c}"
  next_line           | "\u{85}"
  line_separator      | "\u{2028}"
  paragraph_separator | "\u{2029}"
}

// `words` and `label` are what should be read from the line.
table Sample | text: Str                    | words: Str     | label: Str {
  blank      | " "                          | ""             | ""
  comment    | "# Act two: dawn"            | ""             | ""
  level      | "1 @ 50"                     | "1 @ 50"       | ""
  remark     | "cue 2 block # storm"        | "cue 2 block"  | ""
  labeled    | "cue 3 insert: Song #2 café" | "cue 3 insert" | "Song #2 café"
}

test "however lines end, each is read by itself, or the file is refused at the first odd ending" (
  drawn: List<(Sample, Ending)>,
) {
  text = drawn.map(((sample, ending)) => "{sample.text}{ending.text}").join("")
  if drawn.find_where(((_, ending)) => ending is not :lf | :cr_lf) is some(at) {
    expect read_lines(text) fails Mistake { line_number: at + 1, .. }
    return
  }

  var expected = List<Line>()
  for at, (sample, _) in drawn {
    words = sample.words.words().map(word => copy word)
    if not words.is_empty() {
      expected.push(Line { number: at + 1, words, label: sample.label })
    }
  }

  expect read_lines(text) == expected
}

expect channels_text([5]) == "5"
expect channels_text([1, 3, 5]) == "1,3,5"
expect channels_text([1, 2, 3, 4, 7, 8, 20]) == "1-4,7-8,20"

type Light = Int where 1 <= it <= 12

test "a written list of channels reads back the same" (first: Light, more: List<Light>) {
  channels: List<Channel> = Set.of(more + [first]).keys().sorted().map(light => Channel(light))
  expect Line { number: 1, words: [], label: "" }.channels(channels_text(channels)) == channels
}
