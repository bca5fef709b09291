// Writes a talk from generated moves, and remembers what was meant by each of them.
import random

pub type Small = Int where 0 <= it <= 3
pub type Verb = show | dim | hide

pub type Move =
  | heading
  | paragraph
  | phrase(is_joined: Bool, dashes: Small, length: Small)
  | dim(is_joined: Bool, back: u8)
  | show(is_joined: Bool, back: u8)
  | hide(back: u8)

// Every word of a generated phrase is unique, so it can be found in the output. `parent` is a
// position on the same slide.
pub data Phrase { words: List<Text>, dashes: Int, parent: Int?, is_joined: Bool }

// Where a mark or a heading stands: its line in the script, and how many words are spoken before
// it.
pub data Spot { line: Int, word: Int }

pub data Mark { spot: Spot, is_joined: Bool, verb: Verb, target: Int }

pub data Slide {
  spot: Spot,
  heading: List<Text>,
  phrases: List<Phrase> = [],
  marks: List<Mark> = [],
}

pub data Author {
  columns: Int,
  rows: Int,
  source: Text,
  spoken: List<Text> = [],
  slides: List<Slide> = [],
}

pub fn write_talk(columns: Int, rows: Int, moves: [Move]) -> Author {
  var author = Author { columns, rows, source: "[[size: {columns}x{rows}]]" }
  author.add_heading()
  for at, move in moves {
    author.make(move)
    author.source.add(" secret{at}\n")
    author.spoken.push("secret{at}")
  }

  author
}

// A generated list of moves seldom stays on one slide for long. These fill several parts of one.
pub fn crowding_moves(seed: u64) -> List<Move> {
  var rng = random.new(seed), moves = List<Move>()
  for _ in 0..40 {
    is_joined = rng.chance(0.35)
    back = u8(rng.below(if rng.chance(0.5) { 4 } else { 40 }))
    moves.push(match rng.below(30) {
      0 => :heading
      1 => :paragraph
      2..=6 => :dim(is_joined, back)
      7..=11 => :show(is_joined, back)
      12..=15 => :hide(back)
      16..=19 => :phrase(is_joined, rng.below(2), rng.below(4))
      else => :phrase(is_joined, 2 + rng.below(2), rng.below(4))
    })
  }

  moves
}

// Whether the phrase at `at` is the one at `target`, or is nested somewhere under it.
pub fn Slide.is_under(self, at: Int, target: Int) -> Bool {
  at == target or (@phrases[at].parent is some(parent) and @is_under(parent, target))
}

fn Author.make(edit self, move: Move) {
  match move {
    :heading => @add_heading()
    :paragraph => @source.add("\n\n")
    :phrase(is_joined, dashes, length) => @add_phrase(is_joined, dashes, length)
    :dim(is_joined, back) => @add_change(:dim, is_joined, back)
    :show(is_joined, back) => @add_change(:show, is_joined, back)
    :hide(back) => @add_change(:hide, false, back)
  }
}

fn Author.here(self) -> Spot { Spot { line: @source.count("\n") + 1, word: @spoken.size } }
fn Author.slide(self) -> edit Slide { @slides[@slides.size - 1] }

fn Author.add_heading(edit self) {
  heading: List<Text> = ["H{@slides.size}"]
  @source.add("\n")
  @slides.push(Slide { spot: @here(), heading })
  @source.add("# {heading.join(" ")}\n")
  @spoken.extend(heading)
}

fn Author.add_mark(edit self, is_joined: Bool, verb: Verb, target: Int, inside: Str) {
  spot = @here()
  @slide().marks.push(Mark { spot, is_joined, verb, target })
  @source.add(if is_joined { "[[+ {inside}]]" } else { "[[{inside}]]" })
}

fn Author.add_phrase(edit self, is_joined: Bool, wanted_dashes: Int, length: Int) {
  phrases = @slide().phrases
  dashes = min(wanted_dashes, (phrases.last()?.dashes else 0) + 1)
  parent = if dashes > 1 {
    phrases.find_last_where(each => each.dashes == dashes - 1)
  } else {
    none
  }

  number = @slides.sum(slide => slide.phrases.size)
  words = List.filled_by(length + 1, at => "w{number}x{at}")
  @add_mark(is_joined, :show, phrases.size, "{"-".repeat(dashes)} {words.join(" ")}")
  @spoken.extend(words)
  @slide().phrases.push(Phrase { words, dashes, parent, is_joined })
}

fn Author.add_change(edit self, verb: Verb, is_joined: Bool, back: u8) {
  phrases = @slide().phrases
  if phrases.is_empty() { return }

  target = phrases.size - 1 - Int(back) % phrases.size
  @add_mark(is_joined, verb, target, "{verb.name}: {phrases[target].words[0]}")
}
