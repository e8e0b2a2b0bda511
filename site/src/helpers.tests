import test_tabs { BrowserTab, css, open_tab }
import ./added_verbs { AddedVerbs }
import ./checks { Check, words_to_check }
import ./conversion { Converted, convert, whole_text }
import ./draft { Answers }
import ./grammar/address { Address }
import ./grammar/gender { Gender }
import ./grammar/helpers as grammar { known_words }
import ./grammar/lexicon { Lexicon }
import ./verb_lines

pub const vos_client = "La cooperativa, vos"
pub const tu_client = "Tienda Nopal, tú"
pub const usted_client = "Banco del Litoral, usted"

pub fn open_with(draft: Str, client: Str) -> BrowserTab {
  tab = open_tab("/")
  tab.type("Draft", draft)
  tab.click(client)
  tab
}

// Typing a long draft would convert it again at each key.
pub fn open_pasted(draft: Str, client: Str) -> BrowserTab {
  tab = open_with("", client)
  tab.paste("Draft", draft)
  tab
}

pub fn letter(tab: BrowserTab) -> Text { tab.texts(css(".letter")).join("") }

pub fn add_verb(tab: BrowserTab, infinitive: Str, model: Str = "regular") {
  tab.click("Add a verb")
  tab.type("Infinitive", infinitive)
  tab.type("Model", model)
  tab.click("Save")
}

// Says whether Banco del Litoral is "a man", "a woman" or "not said".
pub fn set_gender(tab: BrowserTab, gender: Str) {
  tab.click("Edit clients")
  tab.type("Gender of client 3", gender)
  tab.click("Done")
}

// Whether the draft's sheet shows a tick, and whether the letter's does. It's found by its shape.
pub fn ticks(tab: BrowserTab) -> (Bool, Bool) {
  (
    tab.count(css("[aria-labelledby=draft-title] path[d='M20 6 9 17l-5-5']")) > 0,
    tab.count(css("[aria-labelledby=letter-title] path[d='M20 6 9 17l-5-5']")) > 0,
  )
}

pub const ten_verbs: List<Text> = [
  "acompañar", "atender", "ayudar", "contactar", "escuchar", "esperar", "invitar", "llamar",
  "mantener", "saludar",
]

// As many verbs as can be added, from "babalar" to "zuvulir".
pub const made_up_verbs: List<Text> = [
  "ba", "fe", "gi", "lo", "mu", "na", "pe", "ri", "to", "zu",
].flat_map(first => {
  ["ba", "ce", "di", "fo", "gu", "ja", "me", "ni", "so", "vu"].flat_map(second => {
    ["lar", "ler", "lir"].map(ending => "{first}{second}{ending}")
  })
})

// The built-in verbs, and those on the lines.
pub fn lexicon_with(lines: Str) -> Lexicon {
  var added = AddedVerbs()
  if verb_lines.paste(edit added, lines) is [line, ..] { panic("{line.text} was refused") }
  Lexicon(added.conjugated())
}

// The letter, with brackets round each word that's asked about and parentheses round each that's
// set aside.
pub fn marked(
  lexicon: Lexicon,
  message: Str,
  target: Address = :usted,
  gender: Gender = :not_said,
  answers: Answers = Map(),
) -> Text {
  convert(lexicon, message, target, answers, gender: gender)
    .map(word => match word.verdict {
      :asked => "[{word.text()}]"
      :set_aside => "({word.text()})"
      else => Text(word.text())
    })
    .join("")
}

pub fn to_her(message: Str) -> Text { marked(known_words, message, gender: :woman) }
pub fn to_him(message: Str) -> Text { marked(known_words, message, gender: :man) }

// The letter as it's copied before any question is answered.
pub fn unasked(message: Str, target: Address = :usted, gender: Gender = :not_said) -> Text {
  whole_text(convert(known_words, message, target, Map(), gender: gender))
}

pub fn checks_in(
  message: Str,
  target: Address = :usted,
  gender: Gender = :not_said,
  answers: Answers = Map(),
) -> List<Check> {
  words = convert(known_words, message, target, answers, gender: gender)
  words_to_check(known_words, words, target, gender: gender)
}

// The words that are named to check by hand.
pub fn named(
  message: Str,
  target: Address = :usted,
  gender: Gender = :not_said,
  answers: Answers = Map(),
) -> List<Text> {
  checks_in(message, target, gender: gender, answers: answers).map(check => check.word)
}

// Whether the word may be wrong for the client, and stays as typed until it's answered.
pub fn waits(word: Converted) -> Bool { word.verdict is :asked | :set_aside }
