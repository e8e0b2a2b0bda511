import unicode

test "one pronoun takes the accent from a vos command, and gives one to the others" {
  expect attach("avisá", "me") == "avisame"
  expect attach("avisa", "me") == "avísame"
  expect attach("avise", "me") == "avíseme"
}

test "two pronouns always need an accent" {
  expect attach("mandá", "melo") == "mandámelo"
  expect attach("manda", "melo") == "mándamelo"
  expect attach("di", "melo") == "dímelo"
  expect attach("mandar", "telo") == "mandártelo"
}

test "a verb that's stressed at its end needs no accent with one pronoun" {
  expect attach("dé", "me") == "deme"
  expect attach("haz", "lo") == "hazlo"
  expect attach("mantén", "nos") == "mantennos"
  expect attach("esté", "se") == "estese"
}

test "the accent goes on the right vowel of a pair" {
  expect attach("cuenta", "me") == "cuéntame"
  expect attach("cuida", "te") == "cuídate"
  expect attach("cambia", "lo") == "cámbialo"
  expect attach("traiga", "lo") == "tráigalo"
  expect attach("lee", "lo") == "léelo"
  expect attach("leé", "lo") == "leelo"
  expect attach("incluí", "lo") == "incluilo"
}

test "an accent that keeps two vowels apart stays" {
  expect attach("envía", "me") == "envíame"
  expect attach("enviá", "me") == "enviame"
  expect attach("oí", "me") == "oíme"
  expect attach("reúne", "te") == "reúnete"
}

test "a silent u is never stressed" {
  expect attach("sigue", "me") == "sígueme"
  expect attach("seguí", "me") == "seguime"
  expect attach("explique", "nos") == "explíquenos"
}

expect attach("avisá", "") == "avisá"
expect sound_alike("avisáme", "avisame")
expect not sound_alike("avísame", "avisame")

// The proof shows that the code and the grammar's rules agree, and this that they're both right.
test "words are stressed where a dictionary says, which is at the capital" {
  marked = """
    avIsa avisAr avIsan avIsas avisÁs verdAd relOj estOy fÁcil lÁpiz tEn dI cuIda ciudAd viUda
    cAmbia cAmbien cambiAr Aire cAusa dEuda lEe leEr crEa chequEa paranOia envÍa reÚne paÍs sIgue
    explIque averIgüe incluIr limpiÁis
    """
  for word in marked.words() {
    expected = word.char_list().find_where(unicode.is_upper)
    expect (word, stress(unicode.lower(word).char_list())) == (word, expected)
  }
}

expect stress("psst".char_list()) is none
