// Steps toward showing that a reason doesn't end with advice that wasn't given.
part of verdict

// Whether a text and a sentence differ somewhere, once their ends are lined up.
spec fn ends_unlike(text: Str, sentence: Str) -> Bool {
  any back in 1..=min(text.size, sentence.size) {
    text[text.size - back] != sentence[sentence.size - back]
  }
}

proof fn unlike_is_no_ending(text: Str, sentence: Str) {
  claim if ends_unlike(text, sentence) { not text.ends_with(sentence) }
}

proof fn advice_ends_unlike(text: Str, given: Advice, other: Advice) {
  require text.ends_with(advice_text(given))
  claim other == given or ends_unlike(text, advice_text(other))

  prove other == given or ends_unlike(advice_text(given), advice_text(other))
}
