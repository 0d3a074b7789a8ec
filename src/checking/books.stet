// Finds the names from other books in an answer.
import /src/naming/book_names { BookName, whole_names }
import ./typing
import ./written { Backbone, Side }

// Each of the names that carry nothing, and then the program's, as the parser sees them.
pub const fixed_side_groups = Map.of(
  BookName.all.filter(name => not name.takes_prefixes),
  name => (bare(name.word), bare("({name.own})")),
)

pub const bare_whole_names = Map.of_pairs(whole_names.map((book, own) => (bare(book), bare(own))))

fn bare(name: Str) -> Text { typing.Bare.of(name).text }

const by_outline = Map.of(BookName.all, name => (typing.outline(name.word), name))

// Returns the book name that a side group was given. One with something after it, such as
// isopropyloxy, has none.
pub fn name_of(side: Side) -> BookName? { by_outline.get(typing.outline(side.tail)) }

// Returns each book name that an answer uses, at any depth.
pub fn used_in(backbone: Backbone) -> Set<BookName> {
  var used = Set<BookName>()
  for mention in backbone.mentions {
    if name_of(mention.side) is some(name) { used.add(name) }
    if mention.side.core is :carbons(inner) { used.add_all(used_in(inner)) }
  }

  used
}
