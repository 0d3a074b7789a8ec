// Reads an answer into its parts. It takes any name that's built from the program's words, and
// leaves it to later steps to say what's wrong with one.
import /src/naming/scope { max_atoms }
import /src/naming/words
import ./books
import ./doubts { Doubt, Surplus }
import ./written { Backbone, Ending, Kind, Link, Mention, Side, Simple }

// `offset` is how many bytes made sense.
pub data Stopped { offset: Size, is_at_stray_number: Bool = false }

// Returns the parent, with everything that's on it.
pub fn parse(bare: Str) -> Backbone {
  var input = Parser { text: books.bare_whole_names.get(bare) else bare }
  var mentions = List<Mention>()
  loop {
    start = input.at
    locants = input.locants()
    if input.attempt((edit ahead) => ahead.parent()) is some(found) {
      var parent = Backbone { ..found, mentions, base: input.since(start) }
      place_leading(edit parent, locants, start)
      return parent
    }

    mentions.push(input.mention(locants, start, depth: 0))
  }
}

// These start from 1.
const stems: List<Text> = List.filled_by(max_atoms, index => words.stem(index + 1))
const multipliers: List<Text> = List.filled_by(max_atoms, index => words.multiplier(index + 1))

const compound_multipliers: List<Text> =
  List.filled_by(max_atoms, index => words.compound_multiplier(index + 1))

const digits = ascii_set("0123456789")

type Parser { text: Str, at: Size = 0, furthest: Size = 0 }

fn Parser.stopped(self) -> Stopped { Stopped { offset: max(@furthest, @at) } }

fn Parser.sees(self, word: Str) -> Bool { @text[@at..].starts_with(word) }

fn Parser.eat(edit self, word: Str) -> ignorable Bool {
  if not @sees(word) { return false }
  @at += word.size
  true
}

fn Parser.since(self, start: Size) -> Str { @text[start..@at] }

// Goes back to where it began if there's no result. Nothing in brackets is read this way, or nested
// brackets could take exponential time.
fn Parser.attempt<T>(edit self, step: fn(edit Parser) -> T?) -> T? {
  start = @at
  found = step(edit self)
  if found is none { (@furthest, @at) = (max(@furthest, @at), start) }
  found
}

fn Parser.number(edit self) -> Int? {
  run = @text[@at..@text.skip(@at, digits)]
  if run.size > 1 and run.starts_with("0") { return none }
  number = try run.to_int()
  @at += run.size
  number
}

fn Parser.locants(edit self) -> List<Int> {
  var found: List<Int> = [@number() else return []]
  while @attempt((edit ahead) => if ahead.eat(",") { ahead.number() } else { none }) is some(next) {
    found.push(next)
  }

  found
}

fn Parser.stem(edit self) -> Backbone? {
  if @eat("benzen") { return benzene() }
  is_ring = @eat("cyclo")
  var longest: Size? = none
  for index, stem in stems {
    if @sees(stem) and (longest is not some(other) or stem.size > stems[other].size) {
      longest = index
    }
  }

  index = try longest
  if is_ring and index + 1 < 3 { return none }
  @eat(stems[index])
  Backbone { shape: if is_ring { :ring } else { :chain }, size: index + 1 }
}

fn benzene(take endings: List<Ending> = []) -> Backbone {
  Backbone { shape: :benzene, size: 6, endings }
}

fn at_first(kind: Kind) -> Ending { Ending { kind, locants: [1] } }

// Reads something like 1,3dien. A multiplier may have lost its a, as in tetrol.
fn Parser.ending(edit self, is_wanted: fn(Kind) -> Bool) -> Ending? {
  @attempt((edit ahead) => {
    start = ahead.at
    locants = ahead.locants()
    for index, multiplier in multipliers {
      for form in [multiplier[..], multiplier.trim_suffix("a")] {
        if not ahead.sees(form) { continue }
        for kind in Kind.all {
          if is_wanted(kind)
              and (index == 0 or not kind.is_joint())
              and ahead.eat("{form}{kind.word}") {
            end = ahead.at + if ahead.sees("e") { 1 } else { 0 }
            return Ending { kind, count: index + 1, locants, text: ahead.text[start..end] }
          }
        }
      }
    }

    none
  })
}

// Reads what comes between a stem and its suffix, such as ane or a1,3dien. Returns false if there's
// nothing of the kind.
fn Parser.bonds(edit self, edit backbone: Backbone) -> Bool {
  if backbone.shape != :benzene {
    first = @attempt((edit ahead) => {
      ahead.eat("a")
      ahead.ending(kind => kind.is_bond())
    })

    match first {
      none => if not @eat("an") { return false }
      some(ending) => {
        backbone.endings.push(ending)
        @eat("e")
        if @ending(kind => kind.is_bond() and kind != ending.kind) is some(other) {
          backbone.endings.push(other)
        }
      }
    }
  }

  @eat("e")
  true
}

// Gives the numbers that came before a stem, at `start`, to the first ending that needs that many.
// Ethene's bond needs them least. Fails if that leaves a number that doesn't fit.
fn place_leading(edit backbone: Backbone, locants: [Int], start: Size) {
  stray = Stopped { offset: start, is_at_stray_number: true }
  if not locants.is_empty() {
    is_ethene = backbone.size == 2
    index = backbone.endings.find_min_by(ending => {
      (
        not ending.locants.is_empty(),
        ending.count != locants.size,
        ending.kind.is_bond() and is_ethene,
      )
    }) else fail stray

    if not backbone.endings[index].locants.is_empty() { fail stray }
    backbone.endings[index].locants = locants
    backbone.endings[index].text = backbone.base
  }

  if backbone.endings.any(ending => ending.has_stray_number()) { fail stray }
  crowded = backbone.endings.first_where(ending => ending.locants.size > ending.count) else return
  surplus = Surplus { part: crowded.text, count: crowded.locants.size }
  fail Doubt.too_many_numbers(surplus)
}

const benzene_parents: List<(Text, Kind)> = [
  ("phenol", :alcohol),
  ("aniline", :amine),
  ("benzaldehyde", :carbaldehyde),
  ("benzoicacid", :carboxylic_acid),
]

// Returns none unless the parent takes up the rest of the answer.
fn Parser.parent(edit self) -> Backbone? {
  backbone = try @parent_word()
  if @at == @text.size { backbone } else { none }
}

fn Parser.parent_word(edit self) -> Backbone? {
  for (word, kind) in benzene_parents {
    if @eat(word) { return benzene([at_first(kind)]) }
  }

  var backbone = try @stem()
  if not @bonds(edit backbone) { return none }
  if @ending(kind => kind.group is not none) is some(suffix) { backbone.endings.push(suffix) }
  backbone
}

fn carbons(take backbone: Backbone, take links: List<Link> = []) -> Side {
  Side { core: :carbons(backbone), links }
}

// Reads the program's name for a group that a book calls something else.
fn book_side(own: Str) -> Side {
  var input = Parser { text: own }
  mention = input.mention([], start: 0, depth: 0) catch _ {
    panic("the program's names can be read")
  }

  Side { ..mention.side, has_fixed_core: true, form: :simple }
}

fn Parser.book_word(edit self) -> Side? {
  for book, own in books.fixed_side_groups {
    if @eat(book) { return book_side(own) }
  }

  none
}

fn Parser.side_word(edit self) -> Side? {
  for simple in Simple.all {
    if @eat(simple.name) { return Side { core: :simple(simple) } }
  }

  if @eat("phenyl") { return carbons(benzene([at_first(:yl)])) }
  if @eat("phenoxy") { return carbons(benzene([at_first(:yl)]), [:oxy]) }
  if @eat("benzoyl") { return carbons(benzene([at_first(:yl)]), [:carbonyl]) }
  if @eat("formyl") {
    return carbons(Backbone { shape: :chain, size: 1, endings: [at_first(:oyl)] })
  }

  if @eat("acetyl") {
    return carbons(Backbone { shape: :chain, size: 2, endings: [at_first(:oyl)] })
  }

  var backbone = @attempt((edit ahead) => ahead.stem()) else return @book_word()
  _ = @bonds(edit backbone)
  is_contracted = @eat("oxy")
  backbone.endings.push(
    if is_contracted { at_first(:yl) } else { try @ending(kind => kind.is_joint()) }
  )
  carbons(backbone, if is_contracted { [:oxy] } else { [] })
}

fn Parser.add_links(edit self, edit side: Side, follows_bracket: Bool = false) {
  if side.order() > 1 { return }
  start = @at
  while Link.all.first_where(link => @sees(link.name)) is some(link) {
    side.add_link(link, is_after_bracket: follows_bracket and @at == start)
    @eat(link.name)
  }
}

// Reads a side group that has no prefixes or brackets.
fn Parser.bare_side(edit self) -> Side? {
  start = @at
  var side = try @side_word()
  @add_links(edit side)
  Side { ..side, text: @since(start), tail: @since(start) }
}

// Reads the word that ends a bracketed name, if it comes next.
fn Parser.last_side(edit self) -> Side? {
  side = try @bare_side()
  if @sees(")") { side } else { none }
}

// Gives a side group the prefixes before it, and the numbers before its stem, which are at `start`.
fn Parser.complete(
  self,
  edit side: Side,
  take mentions: List<Mention>,
  leading: [Int],
  start: Size,
) {
  from self

  if not side.has_fixed_core and edit side.core is :carbons(backbone) {
    (backbone.mentions, backbone.base) = (mentions, @since(start))
    place_leading(edit backbone, leading, start)
    if side.has_prefixes() { side.form = :compound }
  } else if not mentions.is_empty() or not leading.is_empty() {
    fail Stopped { offset: start }
  }
}

// Reads from just after an opening bracket to just after its partner.
fn Parser.bracketed(edit self, depth: Int) -> Side {
  // Each bracket in one of the program's names has an atom of its own.
  if depth > max_atoms { fail @stopped() }

  opening = @at
  var mentions = List<Mention>()
  loop {
    start = @at
    locants = @locants()
    if @attempt((edit ahead) => ahead.last_side()) is some(last) {
      var side = Side { ..last, text: @since(opening) }
      @complete(edit side, mentions, locants, start)
      @eat(")")
      return side
    }

    mention = @mention(locants, start, depth)

    // The brackets may hold just a linked group, as in [(2-methylpentyl)oxy].
    if mention.side.text == @since(opening) and @eat(")") { return mention.side }
    mentions.push(mention)
  }
}

// Reads a prefix whose locants, which began at `start`, have been read.
fn Parser.mention(edit self, locants: [Int], start: Size, depth: Int) -> Mention {
  found = @multiplied_side(locants, start, depth)
  if locants.size <= found.count { return found }
  surplus = Surplus {
    part: found.text,
    count: locants.size,
    form: found.side.form,
    may_own_its_numbers: found.may_own_its_numbers(),
  }

  fail Doubt.too_many_numbers(surplus)
}

fn Parser.multiplied_side(edit self, locants: [Int], start: Size, depth: Int) -> Mention {
  word_start = @at
  count = @multiplier(expected: locants.size) else fail @stopped()
  multiplier = @since(word_start)
  side_start = @at
  if not @eat("(") {
    var side = @bare_side() else panic("a multiplier is read only before a prefix")
    @complete(edit side, [], [], side_start)
    return Mention { locants, count, multiplier, is_bracketed: false, side, text: @since(start) }
  }

  var side = @bracketed(depth + 1)
  closing = @at - 1
  @add_links(edit side, follows_bracket: true)
  is_bracketed = @at == closing + 1
  if not is_bracketed {
    (side.text, side.tail) = (@since(side_start), @since(closing - side.tail.size))
  }

  Mention { locants, count, multiplier, is_bracketed, side, text: @since(start) }
}

// Reads the multiplier before a prefix, which is empty for one, and returns its count. The count of
// locants is tried first, since tridecyl could be one group or three.
fn Parser.multiplier(edit self, expected: Int) -> Int? {
  if 1 <= expected <= max_atoms and @eat_multiplier(expected) { return expected }
  for count in 1..=max_atoms {
    if @eat_multiplier(count) { return count }
  }

  none
}

fn Parser.eat_multiplier(edit self, count: Int) -> Bool {
  start = @at
  for word in [multipliers[count - 1][..], compound_multipliers[count - 1][..]] {
    is_before_prefix =
      @eat(word) and (@sees("(") or @attempt((edit ahead) => ahead.bare_side()) is not none)
    @at = if is_before_prefix { start + word.size } else { start }
    if is_before_prefix { return true }
  }

  false
}
