// Takes a printed transcript apart, and spells out the parts that many tests expect.

// The end of a transcript in which typing was lost.
pub fn missing(what: Str) -> Text {
  "\n[text lost] shows where typing never arrived. Corrections may have been lost\n"
    + "with it, so the words just before it may be wrong. What's missing:\n  {what}\n"
}

// The lines of each block whose heading begins like this.
pub fn lines_under(heading: Str, printed: Str) -> List<Text> {
  printed.split_text("\n\n")
    .filter(block => block.starts_with(heading))
    .flat_map(block => block.lines()[1..].map(line => "{line.trim()}"))
}

// Leaves out what depends on where the turns are cut: spacing, and a mark's repeats.
pub fn without_layout(text: Str) -> List<Char> {
  var kept = List<Char>()
  for c in text.chars {
    if not c.is_space() and not (c == '#' and kept.last() == '#') { kept.push(c) }
  }

  kept
}
