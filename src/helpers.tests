import ./outline { Outline }
import ./sketch { Sketch }
import ./tokens { Content }

// Returns what a script is split into, without the line numbers.
pub fn contents(source: Str) -> List<Content> { tokens.split(source).map(token => token.content) }
pub fn first(source: Str) -> Content { contents(source)[0] }

// Makes an outline whose phrases have these numbers of dashes, and are named p0, p1 and so on.
pub fn outline_of(dashes: [Size]) -> Outline {
  var outline = Outline()
  for at, count in dashes { _ = outline.add(at + 1, count, "p{at}") }
  outline
}

// Makes a sketch with a phrase on each line. They're written with their dashes, as in "--rye".
pub fn sketch_of(phrases: [Text]) -> Sketch {
  var sketch = Sketch()
  for at, written in phrases {
    dashes = written.skip(0, "-")
    _ = sketch.add(at + 1, dashes, written[dashes..])
  }

  sketch
}

// Each of these is a black flag, and then invisible tags that spell out which one it stands for.
pub const england = "\u{1f3f4}\u{e0067}\u{e0062}\u{e0065}\u{e006e}\u{e0067}\u{e007f}"
pub const scotland = "\u{1f3f4}\u{e0067}\u{e0062}\u{e0073}\u{e0063}\u{e0074}\u{e007f}"
