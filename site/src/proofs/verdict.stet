// Steps toward showing that no other reason ends by advising more speed.
part of verdict

// Two letters tell that advice from every other ending: the last of "help", and the last of
// "speed".
spec fn could_advise_speed(text: Str) -> Bool {
  text.size >= 13 and text[text.size - 2] == 'p' and text[text.size - 13] == 'd'
}

proof fn advice_has_its_letters(text: Str) {
  claim if text.ends_with("More speed would help.") { could_advise_speed(text) }
}
