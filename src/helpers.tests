import ./outline { Outline }

// Makes an outline whose phrases have these numbers of dashes, and are named p0, p1 and so on.
pub fn outline_of(dashes: [Size]) -> Outline {
  var outline = Outline()
  for at, count in dashes { _ = outline.add(at + 1, count, "p{at}") }
  outline
}
