// Writes a talk from generated moves, and remembers what was meant by each of them.
import random
import ./mistake { Problem }

pub type Small = Int where 0 <= it <= 3
pub type Verb = show | dim | hide | only

// A long heading wraps on a narrow slide.
pub table Title | word_count: Int {
  missing       | 0
  short         | 1
  long          | 4
}

pub type Action =
  | heading(Title)
  | phrase(is_joined: Bool, dashes: Small, length: Small)
  | put(is_joined: Bool, dashes: Small, length: Small, opens_word: Bool)
  | change(verb: Verb, is_joined: Bool, back: u8, opens_word: Bool)
  | under(is_joined: Bool, back: u8, opens_word: Bool)

// What separates an action from the one before it.
pub type Gap = prose | space | line_break | paragraph

// Punctuation that touches a mark, outside its brackets.
pub table Punctuation | opening: Str | closing: Str {
  bare                | ""           | ""
  period              | ""           | "."
  ellipsis            | ""           | "..."
  double_quotes       | "\""         | "\","
  single_quotes       | "'"          | "'"
  curly_quotes        | "(“"         | "”)"
  square_brackets     | `\[`         | `\]`
  question            | "¿"          | "?"
}

pub data Move { gap: Gap, action: Action, punctuation: Punctuation }

// A slide has its phrases in the order of the script, and `parent` is a position among them.
pub data Phrase { words: List<Text>, dashes: Int, parent: Int? }

// Every word of a generated phrase is unique, so it can be found in the output. Nothing else that's
// generated begins as these do.
fn phrase_word(phrase: Int, at: Int) -> Text { "w{phrase}x{at}" }
pub fn is_phrase_word(word: Str) -> Bool { word.starts_with("w") }

// Where a mark or a heading stands: its line in the script, and how many words are spoken before
// it.
pub data Spot { line: Int, word: Int }

// A mark says or puts a new phrase, or changes an earlier one. `target` is that phrase.
pub type Purpose = say | put | change(Verb)
pub data Mark { spot: Spot, is_joined: Bool, purpose: Purpose, target: Int }

pub fn Mark.adds_phrase(self) -> Bool { @purpose is :say | :put }

pub data Slide {
  spot: Spot,
  heading: List<Text>,
  phrases: List<Phrase> = [],
  marks: List<Mark> = [],
}

// `paragraph_start` is a position in `spoken`. `unseen` has the phrases that the latest step
// reveals, and `singled_out` those that it names with only:. `refused` has the scripts that she'd
// have had by spoiling one of those in the same step, each of which ends with that mark.
// `returned_to` is the item that the next phrase goes under.
pub data Author {
  columns: Int,
  rows: Int,
  source: Text,
  spoken: List<Text> = [],
  paragraph_start: Int = 0,
  slides: List<Slide> = [],
  unseen: List<Int> = [],
  singled_out: List<Int> = [],
  refused: List<(Text, Problem)> = [],
  returned_to: Int? = none,
}

pub fn write_talk(columns: Int, rows: Int, moves: [Move]) -> Author {
  var author = Author { columns, rows, source: "[[size: {columns}x{rows}]]" }
  for move in moves {
    author.add_gap(move.gap)
    around = move.punctuation
    match move.action {
      :heading(title) => author.add_heading(title)
      :phrase(is_joined, dashes, length) => author.add_phrase(is_joined, dashes, length, around)
      :put(is_joined, dashes, length, opens_word) =>
        author.add_put(is_joined, dashes, length, around, opens_word)
      :change(verb, is_joined, back, opens_word) =>
        author.add_change(verb, is_joined, back, around, opens_word)
      :under(is_joined, back, opens_word) => author.add_under(is_joined, back, around, opens_word)
    }
  }

  author.add_gap(:prose)
  author.finish_return()
  author
}

// A generated list of moves seldom stays on one slide for long. These fill several parts of one.
pub fn crowding_moves(seed: u64) -> List<Move> {
  var rng = random.new(seed), moves = List<Move>()
  for _ in 0..40 {
    is_joined = rng.chance(0.35)
    back = u8(rng.below(if rng.chance(0.5) { 4 } else { 40 }))
    action: Action = match rng.below(40) {
      _ if moves.is_empty() => :heading(pick(edit rng, Title.all))
      0 => :heading(pick(edit rng, Title.all))
      1..=18 => :change(pick(edit rng, Verb.all), is_joined, back, rng.chance(0.3))
      19..=23 => :phrase(is_joined, rng.below(2), rng.below(4))
      24..=26 => :put(is_joined, rng.below(4), rng.below(4), rng.chance(0.3))
      27..=32 => :under(is_joined, back, rng.chance(0.3))
      else => :phrase(is_joined, 2 + rng.below(2), rng.below(4))
    }

    moves.push(Move {
      gap: pick(edit rng, Gap.all),
      action,
      punctuation: pick(edit rng, Punctuation.all),
    })
  }

  moves
}

fn pick<T: Copy>(edit rng: random.Rng, choices: [T]) -> T { choices[rng.below(choices.size)] }

// Whether the phrase at `at` is the one at `target`, or is nested somewhere under it.
pub fn Slide.is_under(self, at: Int, target: Int) -> Bool {
  at == target or (@phrases[at].parent is some(parent) and @is_under(parent, target))
}

// Whether the verb, when it names `target`, takes the phrase at `at` off the screen.
pub fn Slide.is_hidden_by(self, at: Int, verb: Verb, target: Int) -> Bool {
  match verb {
    :hide => @is_under(at, target)
    :only => not @is_under(at, target) and not @is_under(target, at)
    :show | :dim => false
  }
}

// Returns the phrases from top to bottom: each is followed by its points, in the order she marked
// them.
pub fn Slide.from_top(self, parent: Int? = none) -> List<Int> {
  var order = List<Int>()
  for at, phrase in @phrases {
    if phrase.parent == parent { order += [Int(at)] + @from_top(at) }
  }

  order
}

// Returns every phrase of the talk, with the mark that adds it.
pub fn Author.new_phrases(self) -> List<(Phrase, Mark)> {
  var found = List<(Phrase, Mark)>()
  for slide in @slides {
    for mark in slide.marks {
      if mark.adds_phrase() { found.push((slide.phrases[mark.target], mark)) }
    }
  }

  found
}

// Returns a script of the same slides that never goes back, says every phrase and changes none.
pub fn Author.top_to_bottom(self) -> Text {
  var source = "[[size: {@columns}x{@rows}]]"
  for slide in @slides {
    source.add("\n# {slide.heading.join(" ")}\n")
    for at in slide.from_top() { source.add("[[{slide.phrases[at].markup()}]]") }
  }

  source
}

fn Phrase.markup(self) -> Text { "{"-".repeat(@dashes)} {@words.join(" ")}" }

fn Author.here(self) -> Spot { Spot { line: @source.count("\n") + 1, word: @spoken.size } }
fn Author.slide(self) -> edit Slide { @slides[@slides.size - 1] }

// Anything before the first heading goes on a slide without one.
fn Author.open_talk(edit self) {
  if @slides.is_empty() { @slides.push(Slide { spot: @here(), heading: [] }) }
}

fn Author.add_gap(edit self, gap: Gap) {
  match gap {
    :prose => {
      @open_talk()
      word = "secret{@spoken.size}"
      @source.add(" {word} ")
      @spoken.push(word)
    }
    :space => @source.add(" ")
    :line_break if not @source.trim_chars(" ").ends_with("\n") => @source.add("\n")
    :line_break | :paragraph => {
      @source.add("\n\n")
      @paragraph_start = @spoken.size
    }
  }
}

fn Author.add_heading(edit self, title: Title) {
  @finish_return()
  heading = List.filled_by(title.word_count, at => "H{@slides.size}word{at}")
  @source.add("\n")
  @slides.push(Slide { spot: @here(), heading })
  @source.add("# {heading.join(" ")}\n")
  @spoken.extend(heading)
  @paragraph_start = @spoken.size
  @start_step()
}

fn Author.start_step(edit self) {
  @unseen.clear()
  @singled_out.clear()
}

fn Author.add_mark(edit self, is_joined: Bool, purpose: Purpose, target: Int, inside: Str) {
  spot = @here()
  @slide().marks.push(Mark { spot, is_joined, purpose, target })
  @source.add(if is_joined { "[[+ {inside}]]" } else { "[[{inside}]]" })
  if not is_joined { @start_step() }
  if purpose is :say | :put { @unseen.push(target) }
  if purpose is :change(:only) { @singled_out.push(target) }
}

fn Author.add_phrase(edit self, is_joined: Bool, dashes: Int, length: Int, around: Punctuation) {
  @source.add(around.opening)
  words = @mark_phrase(is_joined, dashes, length, :say)
  @source.add(around.closing)
  @say("{around.opening}{words.join(" ")}{around.closing}")
}

fn Author.add_put(
  edit self,
  is_joined: Bool,
  dashes: Int,
  length: Int,
  around: Punctuation,
  opens_word: Bool,
) {
  if opens_word { @source.add(around.opening) }
  _ = @mark_phrase(is_joined, dashes, length, :put)
  @close_silent_mark(around, opens_word)
}

// Returns the new phrase's words.
fn Author.mark_phrase(
  edit self,
  is_joined: Bool,
  wanted_dashes: Int,
  length: Int,
  purpose: Purpose,
) -> List<Text> {
  @open_talk()
  phrases = @slide().phrases
  latest = @returned_to else phrases.size - 1
  deepest = (phrases.get(latest)?.dashes else 0) + 1
  dashes = if @returned_to.take() is none { min(wanted_dashes, deepest) } else { deepest }
  parent = if dashes > 1 {
    @slide()
      .from_top()
      .first_where(at => phrases[at].dashes == dashes - 1 and @slide().is_under(latest, at))
  } else {
    none
  }

  number = @slides.sum(slide => slide.phrases.size)
  words = List.filled_by(length + 1, at => phrase_word(number, at))
  phrase = Phrase { words, dashes, parent }
  inside = if purpose is :put { "put: {phrase.markup()}" } else { phrase.markup() }
  @add_mark(is_joined, purpose, phrases.size, inside)
  @slide().phrases.push(phrase)
  words
}

// No generated point has more than three dashes, so that the tallest of them fit.
fn Author.add_under(edit self, is_joined: Bool, back: u8, around: Punctuation, opens_word: Bool) {
  if @slides.is_empty() { return }

  @finish_return()
  phrases = @slide().phrases
  items = @slide().from_top().filter(at => phrases[at].dashes is 1 | 2)
  if items.is_empty() { return }

  item = items[Int(back) % items.size]
  if opens_word { @source.add(around.opening) }
  @source.add("[[{if is_joined { "+ " } else { "" }}under: {phrases[item].words[0]}]]")
  @close_silent_mark(around, opens_word)
  @returned_to = item
}

// Writes the point that an under: is still waiting for.
fn Author.finish_return(edit self) {
  if @returned_to is none { return }

  @add_gap(:space)
  @add_phrase(false, 2, 0, :bare)
  @add_gap(:space)
}

fn Author.add_change(
  edit self,
  verb: Verb,
  is_joined: Bool,
  back: u8,
  around: Punctuation,
  opens_word: Bool,
) {
  if @slides.is_empty() or @slide().phrases.is_empty() { return }

  phrases = @slide().phrases
  target = phrases.size - 1 - Int(back) % phrases.size
  inside = "{verb.name}: {phrases[target].words[0]}"
  problem = if is_joined { @problem_in_joining(verb, target) } else { none }
  if problem is some(found) { @refused.push(("{@source}[[+ {inside}]]", found)) }

  if opens_word { @source.add(around.opening) }
  @add_mark(is_joined and problem is none, :change(verb), target, inside)
  @close_silent_mark(around, opens_word)
}

fn Author.problem_in_joining(self, verb: Verb, target: Int) -> Problem? {
  slide = @slide()
  for at in @singled_out {
    is_dimmed = verb is :dim and slide.is_under(at, target)
    if is_dimmed or slide.is_hidden_by(at, verb, target) { return :undone_only }
  }

  if @unseen.any(at => slide.is_hidden_by(at, verb, target)) { :never_seen } else { none }
}

// Nothing is said for this mark, so its punctuation belongs to a new word after it if it
// `opens_word`, and otherwise to the word before it, if the paragraph has one.
fn Author.close_silent_mark(edit self, around: Punctuation, opens_word: Bool) {
  if opens_word {
    @source.add("secret{around.closing}")
    @say("{around.opening}secret{around.closing}")
  } else if @spoken.size > @paragraph_start {
    @source.add(around.closing)
    @spoken[@spoken.size - 1].add(around.closing.replace(`\`, ""))
  } else {
    @source.add(around.closing)
    @say(around.closing)
  }
}

fn Author.say(edit self, written: Str) {
  for word in written.replace(`\`, "").words() { @spoken.push(word) }
}
