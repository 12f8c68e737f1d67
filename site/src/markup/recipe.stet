// Reads a whole recipe, a line at a time.
import ../amounts/fraction { Fraction }
import ../amounts/numerals { read_number }
import ./numbers { after_range, has_comma_in_number }
import ./pieces { Piece, read_pieces }
import ./request { read_quantity }
import ./sense { without_hedge }
import ./settings
import ./words { after_words }

// What the recipe makes as it's written, such as 4 servings or 24 cookies.
pub data Yield { count: Fraction, noun: Text } where not count.is_zero()

pub data Step { key number: Int, pieces: List<Piece> }

pub type Content = blank | title | yield | section(Text) | note(Text) | step(Step)

pub data Line { source: Text, content: Content }

pub data Recipe {
  title: Text? = none,
  stated_yield: Yield? = none,
  lines: List<Line> = [],
  steps: List<Step> = [],
}

pub fn read_recipe(source: Str) -> Recipe {
  var recipe = Recipe {}, start = 0
  for line in source.split('\n') {
    content = recipe.read_line(line, start)
    recipe.lines.push(Line { source: line, content })
    start += line.size + 1
  }

  recipe
}

pub fn Recipe.yield(self) -> Yield {
  @stated_yield else Yield { count: Fraction(1), noun: "batch" }
}

// Finds the title without reading the steps, for a list of many recipes.
pub fn title_of(source: Str) -> Text? {
  source.lines().filter_map(line => read_title(line.trim())).first()
}

fn Recipe.read_line(edit self, line: Str, start: Int) -> Content {
  text = line.trim()
  if text.is_empty() { return :blank }
  if text.strip_prefix(">") is some(note) { return :note(note.trim()) }
  if @title is none and read_title(text) is some(title) {
    @title = title
    return :title
  }

  if text.starts_with("#") {
    return :section(text[text.bytes.skip(0, ascii_set("#"))..].trim())
  }

  // A line that has a mark in it is a step, or its ingredient would go missing from the list.
  has_mark = text.has('[') or text.has('{')
  (sentence, more) = cut_sentence(text)
  if @stated_yield is none and not has_mark and read_yield(sentence) is some(found) {
    @stated_yield = found
    return if more is some(note) { :note(note) } else { :yield }
  }

  words = without_numbering(line.trim_start())
  step = Step {
    number: @steps.size + 1,
    pieces: read_pieces(words, start + line.size - words.size),
  }

  @steps.push(step)
  :step(step)
}

fn read_title(text: Str) -> Text? {
  title = (try text.strip_prefix("#")).trim()
  if title.is_empty() or title.starts_with("#") { none } else { title }
}

// The dot in "1 lb. fudge" ends no sentence.
fn cut_sentence(text: Str) -> (Str, Str?) {
  (first, rest) = text.cut_text(". ")
  if rest?.bytes.first() is some('A'..='Z') { (first, rest) } else { (text, none) }
}

fn read_yield(text: Str) -> Yield? {
  words = (text.strip_suffix(".") else text).replace(":", " ")
  if after_words(words, "serves,servings") is some(people) {
    figure = without_hedge(people)
    if is_no_count(figure) { return none }
    count = read_number(figure)?.0 else (try read_quantity(figure)).0.size
    return yield_of(count, "")
  }

  made = without_hedge(try after_words(words, "makes,yield,yields"))
  if is_no_count(made) { return none }
  (count, rest) = try read_number(made)

  // "2 x 450 g loaves" isn't a range.
  is_times = rest.trim().starts_with("x") or rest.trim().starts_with("×")
  yield_of(count, (if is_times { rest } else { after_range(rest) else rest }).trim())
}

// "9-inch pie", "1,000" and "a crowd" only begin as a count does.
fn is_no_count(text: Str) -> Bool {
  settings.read_setting(text) is not none
    or has_comma_in_number(text.cut(' ').0)
    or (after_words(text, "a,an") is some(rest) and after_words(rest, "dozen") is none)
}

fn yield_of(count: Fraction, noun: Str) -> Yield? {
  if count.is_zero() { return none }
  servings = if count.is_one() { "serving" } else { "servings" }
  Yield { count, noun: if noun.is_empty() { servings } else { noun } }
}

// Steps are numbered for the cook, so a pasted "3." or "-" is dropped.
fn without_numbering(text: Str) -> Str {
  (first, some(rest)) = text.cut(' ') else return text
  number = first.strip_suffix(".") else first.strip_suffix(")") else ""
  if first == "-" or first == "*" or number.to_int() is not none { rest } else { text }
}
