// Decides whether a line's remarks say that its food comes from a can.
import ./amount_reading { read_unit, try_leading_amount }
import ./names { is_preparation }
import ./wording { has_figures, places_of, punctuation, split_brackets }

// "28 oz can", "from a tin" and "canned" say so. "Fresh or canned" and "can be frozen" don't.
pub fn says_canned(text: Str) -> Bool {
  // In "4 tomatoes, or 1 (14 oz can)" and "fresh, canned, or frozen", it's only one of the choices.
  end = places_of(text, [", or "]).first() else text.size
  (plain, in_brackets) =
    split_brackets(text[..end].lower_ascii().replace(";", ",").replace(":", ","))
  clauses = ([plain] + in_brackets).join(",").split(',').list().map(words_of)
  is_choice = end < text.size or clauses.any(words => words.first() == "or")
  clauses.any(words => {
    is_about(words, ["can", "cans", "tin", "tins"])
      or (not is_choice and is_about(words, ["canned", "tinned"]))
  })
}

fn words_of(clause: Str) -> List<Text> {
  clause.replace("-", " ").words().list().map(word => "{word.trim_chars(punctuation)}")
}

// Whether a clause has one of the words for a can, and says only how large it is or what's in it.
fn is_about(words: [Text], can_words: [Str]) -> Bool {
  at = words.find_where(word => can_words.has(word)) else return false
  if words.get(at + 1) is some(next) and not goes_with_a_can(next) { return false }
  other = words[..at].find_where(word => not goes_with_a_can(word)) else return true

  // After its size, a can may be described in any words, as in "15 oz low-salt can".
  words[..other].any(word => has_figures(word))
    and not words[other..at].any(word => word is "or" | "for" | "not" | "inch")
}

const words_beside_a_can = [
  "from", "in", "of", "with", "and", "the", "per", "each", "total", "about", "x", "fl", "fluid",
  "big", "whole", "drained", "undrained", "rinsed", "preferably",
]

fn goes_with_a_can(word: Str) -> Bool {
  words_beside_a_can.has(word)
    or is_preparation(word)
    or has_figures(word)
    or read_unit(word) is not none
    or try_leading_amount("{word} can") is not none
}
