// Writes a talk from generated moves, and remembers what was meant by each of them.

pub type Small = Int where 0 <= it <= 3

pub type Move =
  | heading
  | paragraph
  | phrase(is_joined: Bool, dashes: Small, length: Small)
  | dim(is_joined: Bool, back: u8)
  | show(is_joined: Bool, back: u8)
  | hide(back: u8)

// Every word of a generated phrase is unique, so it can be found in the output.
pub data Written { words: List<Text>, dashes: Int, parent: Int?, slide: Int, is_joined: Bool }

// `look` is "" for a hidden phrase, "~" for a dim one and " " for a bright one. `steps` has the
// slide's number and the looks after each step, as they'd be if no slide were divided.
pub data Author {
  source: Text,
  spoken: List<Text> = [],
  phrases: List<Written> = [],
  slide: Int = 0,
  looks: List<Text> = [],
  steps: List<(Int, List<Text>)> = [],
}

pub fn write_talk(size: Str, moves: [Move]) -> Author {
  var author = Author { source: "[[size: {size}]]\n# H0\n", spoken: ["H0"] }
  for at, move in moves {
    author.make(move)
    author.source.add(" secret{at} ")
    author.spoken.push("secret{at}")
  }

  author.end_step()
  author
}

fn Author.make(edit self, move: Move) {
  match move {
    :heading => {
      @end_step()
      @slide += 1
      @looks = @looks.map(_ => "")
      @source.add("\n# H{@slide}\n")
      @spoken.push("H{@slide}")
    }
    :paragraph => @source.add("\n\n")
    :phrase(is_joined, dashes, length) => @add_phrase(is_joined, dashes, length)
    :dim(is_joined, back) => @change("dim", is_joined, back)
    :show(is_joined, back) => @change("show", is_joined, back)
    :hide(back) => @change("hide", false, back)
  }
}

fn Author.end_step(edit self) { @steps.push((@slide, @looks)) }

fn Author.add_mark(edit self, is_joined: Bool, inside: Str) {
  if not is_joined { @end_step() }
  @source.add(if is_joined { "[[+ {inside}]]" } else { "[[{inside}]]" })
}

fn Author.add_phrase(edit self, is_joined: Bool, wanted_dashes: Int, length: Int) {
  above = if @phrases.last() is some(last) and last.slide == @slide { last.dashes } else { 0 }
  dashes = min(wanted_dashes, above + 1)
  parent = if dashes > 1 {
    @phrases.find_last_where(each => each.dashes == dashes - 1)
  } else {
    none
  }

  words = List.filled_by(length + 1, at => "w{@phrases.size}x{at}")
  @add_mark(is_joined, "{"-".repeat(dashes)} {words.join(" ")}")
  @spoken.extend(words)
  @phrases.push(Written { words, dashes, parent, slide: @slide, is_joined })
  @looks.push(" ")
  @bring_back_parents(@phrases.size - 1)
}

fn Author.change(edit self, verb: Str, is_joined: Bool, back: u8) {
  count = @phrases.count(each => each.slide == @slide)
  if count == 0 { return }

  target = @phrases.size - 1 - Int(back) % count
  @add_mark(is_joined, "{verb}: {@phrases[target].words[0]}")
  for at in 0..@phrases.size {
    if not @is_under(at, target) { continue }
    if verb == "show" { @looks[at] = " " }
    if verb == "hide" { @looks[at] = "" }
    if verb == "dim" and @looks[at] == " " { @looks[at] = "~" }
  }

  if verb == "show" { @bring_back_parents(target) }
}

fn Author.is_under(self, at: Int, target: Int) -> Bool {
  at == target or (@phrases[at].parent is some(parent) and @is_under(parent, target))
}

fn Author.bring_back_parents(edit self, child: Int) {
  for at in 0..child {
    if @is_under(child, at) and @looks[at] == "" { @looks[at] = " " }
  }
}
