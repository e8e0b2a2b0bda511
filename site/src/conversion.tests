import ./grammar/address { shared }
import ./grammar/helpers as grammar {
  hastily, hasty_words, known_words, reference_lookalikes, reference_words,
}
import ./helpers { marked, unasked, waits }

test "the brief's avisame converts from any of the three to any other" {
  for word in ["avisame", "avísame", "avíseme"] {
    expect Address.all.map(target => marked(known_words, word, target))
      == ["avisame", "avísame", "avíseme"]
  }
}

test "a whole message is converted for each of the three" {
  message = "¿Vos podés? Te lo mando a tu casa, fijate y decímelo. No te olvides: cuento con vos."
  expect marked(known_words, message, :vos) == message
  expect marked(known_words, message, :tu)
    == "¿Tú puedes? Te lo mando a tu casa, fíjate y dímelo. No te olvides: cuento contigo."
  expect marked(known_words, message, :usted)
    == "¿Usted puede? Se lo mando a su casa, fíjese y dígamelo. No se olvide: cuento con usted."
}

test "a doubtful word waits, unless the answer would make no difference" {
  expect marked(known_words, "si puede, pruebas", :vos) == "si [puede], [pruebas]"
  expect marked(known_words, "si puede, pruebas", :tu) == "si [puede], pruebas"
  expect marked(known_words, "si puede, pruebas", :usted) == "si puede, [pruebas]"
  expect marked(known_words, "te llamo", :tu) == "te llamo"
  expect marked(known_words, "te llamo", :usted) == "[te] llamo"
}

test "an answer settles its own word and no other" {
  var answers: Answers = Map()
  answers[0] = :reader(Forms { vos: "podés", tu: "puedes", usted: "puede" })
  answers[12] = :leave
  expect marked(known_words, "puede puede puede", :vos, answers: answers) == "podés [puede] puede"
}

test "an answer that the word can't have is ignored" {
  var answers: Answers = Map()
  answers[0] = :reader(shared("te", "la"))
  expect marked(known_words, "puede", :vos, answers: answers) == "[puede]"
}

test "quotations, code and other verbs stay as typed" {
  message = "«avisame» \"podés\" `fijate` deployás\n> vos\n```\ntenés\n```\nhttps://x.ar/tu/vos"
  expect marked(known_words, message, each(Address.all)) == message
}

test "an answer that was saved with the word as typed is still obeyed" {
  var answers: Answers = Map()
  answers[0] = :reader(Forms { vos: "Tenes", tu: "Tienes", usted: "Tiene" })
  expect marked(known_words, "Tenes", :usted, answers: answers) == "Tiene"
}

test "every form in the reference is converted if it's certain, and otherwise left as typed" {
  target = each(Address.all)
  words = reference_words()

  // Such as "aceptaras", which may stand for "aceptarás".
  var may_be_hasty = Set<Text>()
  for (typed, forms) in hasty_words() {
    is_other_meaning = words.get(typed) is some(readings) and not readings.for_reader.has(forms)
    if is_other_meaning and hastily(forms.said_to(target)) != typed { may_be_hasty.add(typed) }
  }

  for word, readings in words {
    spellings = Set.of(readings.for_reader.map(forms => Text(forms.said_to(target)))).keys()
    is_certain = spellings.size == 1
      and not readings.may_be_someone_else
      and not reference_lookalikes.has(word)
      and not may_be_hasty.has(word)
    expect (word, unasked(word, target)) == (word, if is_certain { spellings[0] } else { word })
  }
}

test "no form for vos or tú passes unmarked or converts unasked with its accent left off" {
  target = each(Address.all)
  spelled_right = reference_words()
  for (typed, forms) in hasty_words() {
    word = convert(known_words, typed, target, Map())[0]
    suits_client = hastily(word.text()) == hastily(forms.said_to(target))
    if spelled_right.has(typed) {
      expect (typed, suits_client or waits(word)) == (typed, true)
    } else {
      is_asked = word.verdict is :asked or (reference_lookalikes.has(typed) and waits(word))
      expect (word.text(), suits_client or is_asked) == (typed, true)
    }
  }
}

test "every form for vos or tú that's missing its accent is spelled right once it's answered" {
  target = each(Address.all)
  for (typed, forms) in hasty_words() {
    var answers: Answers = Map()
    answers[0] = :reader(forms)
    expect (typed, whole_text(convert(known_words, typed, target, answers)))
      == (typed, forms.said_to(target))
  }
}

test "only a lo or la that stands for the reader follows the client" {
  message = "ESTOY VIÉNDOTE. Voy a mandartelo, y viendote"
  var answers: Answers = Map()
  answers[6] = :reader(shared("VIÉNDOTE", "VIÉNDOLO"))
  answers[23] = :reader(shared("mandártelo", "mandárselo"))
  answers[37] = :reader(shared("viéndote", "viéndola"))
  (gender, expected) = each(
    (Gender.not_said, "ESTOY VIÉNDOLO. Voy a mandárselo, y viéndola"),
    (Gender.man, "ESTOY VIÉNDOLO. Voy a mandárselo, y viéndolo"),
    (Gender.woman, "ESTOY VIÉNDOLA. Voy a mandárselo, y viéndola"),
  )
  expect whole_text(convert(known_words, message, :usted, answers, gender: gender)) == expected
}
