// What an agent types to find a row, on the desk or on People.
import text_search
import extra/data_table { Query }
import ./serials

// `bare` is the word as it would be in a saved serial number.
data Word { typed: Text, bare: Text }

pub type Search { words: List<Word>, lone_hyphens: List<Text> }

pub fn Search.new(query: Query) -> Search {
  all = query.search_words().map(typed => Word { typed, bare: serials.without_gaps(typed) })
  Search {
    words: all.filter(it => not it.bare.is_empty()),
    lone_hyphens: all.filter(it => it.bare.is_empty()).map(it => it.typed),
  }
}

// Each word has to be in the row's `text` as it's typed, or in its serial numbers apart from any
// hyphens. A lone hyphen is ignored only beside part of a number, as in "AB12 - CD34", or it would
// find everyone.
pub fn Search.finds(self, text: Str, numbers: Str) -> Bool {
  @words.all(it => text_search.contains(text, it.typed) or text_search.contains(numbers, it.bare))
    and (@lone_hyphens.all(hyphen => text_search.contains(text, hyphen))
      or @words.any(it => text_search.contains(numbers, it.bare)))
}
