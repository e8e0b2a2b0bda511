import ./conversion { chosen_forms, convert }
import ./grammar/accents { unaccented }
import ./grammar/address { Address, conjugate, shared }
import ./grammar/conjugation { Person, Tense }
import ./grammar/gender { Gender }
import ./grammar/helpers as grammar { known_words }
import ./grammar/lexicon { Lexicon }
import ./helpers { lexicon_with, made_up_verbs, marked, waits }
import ./reading/pieces { Piece }
import ./verb_lines

fn refusal_of(typed: Str, model: Model = :regular) -> Refusal? {
  AddedVerbs().refusal(tidied(typed), model)
}

test "capitals, outer spaces and a final -se are dropped" {
  expect tidied(" Equivocarse ") == "equivocar"
  expect tidied("\u{a0}AN\u{303}ADIRSE\t") == "añadir"
  expect tidied("coser") == "coser"
}

test "an infinitive is one word of 4 to 30 Spanish letters that ends in -ar, -er or -ir" {
  for typed in ["amar", "coser", "añadir", "argüir", "{"a".repeat(28)}arse", "{"ñ".repeat(28)}ar"] {
    expect (typed, refusal_of(typed)) == (typed, none)
  }

  for typed in ["hacer clic", "re-crear", "tocar2", "forçar", "тocar", "tocar se"] {
    expect (typed, refusal_of(typed)) == (typed, some(:not_a_word))
  }

  for typed in ["", "ar", "ñar", "marse", "{"a".repeat(29)}ar"] {
    expect (typed, refusal_of(typed)) == (typed, some(:wrong_size))
  }

  for typed in ["deploy", "tocá", "freír", "tocarsese"] {
    expect (typed, refusal_of(typed)) == (typed, some(:wrong_ending))
  }
}

test "a verb that's already known is refused, and keeps its model" {
  expect refusal_of(each("avisar", "avisarse", "Dar", "irse")) == :built_in
  var added = AddedVerbs()
  expect added.add("forzar", :contar) is none
  expect added.add("forzar", :regular) == :already_added
  expect added.alphabetical() == [("forzar", :contar)]
}

test "only an added verb can be given another model, and only one that fits" {
  expect refusal_of("medir", :contar) == :misfit
  var added = AddedVerbs()
  expect added.add("medir", :sentir) is none
  added.remodel("medir", :pedir)
  added.remodel("medir", :contar)
  added.remodel("contar", :regular)
  expect added.alphabetical() == [("medir", :pedir)]
}

test "a 301st verb is refused until one is removed" {
  var added = AddedVerbs()
  for infinitive in made_up_verbs { expect added.add(infinitive, :regular) is none }
  expect added.add("tocar", :regular) == :full
  added.remove(made_up_verbs[0])
  expect added.add("tocar", :regular) is none and added.models.size == 300
}

test "verbs are in the order of a Spanish dictionary" {
  var added = AddedVerbs()
  in_order: List<Text> = ["anular", "añadir", "apagar", "argüir", "argumentar"]
  for infinitive in in_order.reversed() { _ = added.add(infinitive, :regular) }
  expect added.conjugated().map(verb => verb.infinitive) == in_order
}

test "an added verb doesn't change the word before it unasked" {
  lexicon = lexicon_with("reservar\ncortar\ndistar\nvestir like pedir")
  message = "tu reservas, tu cortés nota, te diste, tu puedes"
  expect marked(known_words, message) == "su reservas, su cortés nota, se [diste], usted puede"
  expect marked(lexicon, message) == "[tu] (reservas), su (cortés) nota, [te] [diste], usted puede"
}

const earlier_verbs = verb_lines.read("""
  tocar
  vender
  generar
  forzar like contar
  obtener like tener
  medir like pedir
  """)
  .conjugated()

const with_earlier_verbs = Lexicon(earlier_verbs)

// Made-up verbs that start as the word does, so that many of them have it among their forms.
fn rivals(word: Str) -> List<Verb> {
  letters = unaccented(word)
  var found = List<Verb>()
  for dropped in 1..=4 {
    start = letters.first_chars(max(0, letters.char_count() - dropped))
    for infinitive in [Text(start), "{start}ar", "{start}er", "{start}ir"] {
      is_new = AddedVerbs().refusal(infinitive, :regular) is none
        and not earlier_verbs.any(verb => verb.infinitive == infinitive)
      if is_new and Model.regular.verb(infinitive) is some(verb) { found.push(verb) }
    }
  }

  found.filter(
    verb => Tense.all.any(tense => Person.all.any(person => {
      verb.form(tense, person) is some(form) and letters.starts_with(unaccented(form))
    })) or letters.starts_with(verb.infinitive)
  )
}

// Whatever could be answered about a word can still be, so that no answer is lost.
fn expect_answers_fit(before: Piece, after: Piece) {
  for meaning in before.mention?.meanings else [] {
    fits = after.mention is some(it) and chosen_forms(it, :reader(meaning.forms)) is not none
    expect (before.span.text, meaning.gloss, fits) == (before.span.text, meaning.gloss, true)
  }
}

fn expect_same_or_waiting(word: Str, rival: Verb) {
  lexicon = Lexicon(earlier_verbs + [rival])
  message = ["", "te ", "tu ", "que ", "lo ", "las ", "podés "]
    .map(lead => "{lead}{word}, {word} avisarte, te {word} avisar")
    .join(". ")
  for (target, gender) in Address.all.map(it => (it, Gender.not_said))
      + [(Address.usted, Gender.woman)] {
    after = convert(lexicon, message, target, Map(), gender: gender)
    for index, before in convert(with_earlier_verbs, message, target, Map(), gender: gender) {
      expect_answers_fit(before.piece, after[index].piece)
      if not before.is_changed() or waits(after[index]) { continue }
      expect (rival.infinitive, index, after[index].text())
        == (rival.infinitive, index, before.text())
    }
  }
}

test "a word that converted unasked converts the same once a verb is added, or waits" (
  verb_pick: u16,
  tense: Tense,
  address: Address,
  rival_pick: u8,
) {
  set_time_limit(120s)
  known = earlier_verbs + verbs
  verb = known[Int(verb_pick) % known.size]
  forms = conjugate(verb, tense) else shared("{verb.infinitive}te", "{verb.infinitive}se")
  pronoun = if tense == :command { ["", "me", "te"][Int(verb_pick) % 3] } else { "" }
  word = forms.attach(shared(pronoun, pronoun)).said_to(address)
  candidates = rivals(word)
  if candidates.is_empty() { return }
  expect_same_or_waiting(word, candidates[Int(rival_pick) % candidates.size])
}

test "the words that are likeliest to be misread convert the same with any rival verb, or wait" {
  set_time_limit(120s)
  word = each(
    "diste",
    "podés",
    "esperá",
    "generá",
    "darte",
    "tocaste",
    "debe",
    "envia",
    "dame",
    "llamo",
    "espera",
    "invitarte",
  )
  for rival in rivals(word) { expect_same_or_waiting(word, rival) }
}
