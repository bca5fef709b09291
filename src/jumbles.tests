// Makes scripts from scraps of markup and awkward text, in any order.

pub type Scrap = Int where 0 <= it < scraps.size

const scraps: List<Text> = [
  "[[",
  "]]",
  "[[a]]",
  "[[- a]]",
  "[[-- 水]]",
  "[[+ ",
  "[[- ",
  "[[put: ",
  "[[put: -- a]]",
  "[[under: a]]",
  "[[dim: a]]",
  "[[+ hide: a]]",
  "[[show: a]]",
  "[[only: a]]",
  "[[+ only: a]]",
  "\n",
  "\n\n",
  "\n# ",
  " ",
  "\t",
  "a",
  "\\",
  "\"",
  "(",
  ".",
  "…",
  "—",
  "：",
  "▶ 1",
  "水",
  "👩‍👩‍👧",
  "\u{301}",
  "\u{ad}",
  "\u{a0}",
  "\u{3000}",
  "\u{200f}",
  "https://example.org/a/long/path",
]

// Where the scraps go.
pub table Setting | before: Str | after: Str {
  prose           | ""          | ""
  heading         | "# "        | ""
  phrase          | "[[- a "    | "]]"
}

pub fn text_of(picks: [Scrap]) -> Text { picks.map(pick => scraps[pick]).join("") }

// The script's slides are 16x6.
pub fn jumble(picks: [Scrap], setting: Setting) -> Text {
  "[[size: 16x6]]\n{setting.before}{text_of(picks)}{setting.after}"
}
