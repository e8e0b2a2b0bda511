import unicode
import ./address { Forms, shared }
import ./conjugation { Tense }
import ./lexicon { Lexicon }

// As a constant it's built once, and not again for each generated input.
pub const known_words = Lexicon()

// A row of reference_verbs.txt. The other forms follow from these as a textbook derives them, with
// no help from the code that's being tested.
pub data ReferenceVerb {
  infinitive: Text,
  gerund: Text,
  participle: Text,
  present: List<Text>,
  subjunctive: List<Text>,
  preterite: List<Text>,
  imperfect: Text,
  future: Text,
  command: Forms?,
  command_with_me: Forms?,
  object: Text,
}

const reference_file: [u8] = embed "reference_verbs.txt"

pub const reference_verbs = rows(reference_file).map(row => reference_verb(row))

const lookalikes_file: [u8] = embed "reference_lookalikes.txt"

pub const lookalike_sentences =
  rows(lookalikes_file).map(row => row.replace("[", "").replace("]", ""))

// The words that those sentences have in brackets, in lower case.
pub const reference_lookalikes = rows(lookalikes_file).flat_map(row => {
  row.split_text("[")[1..].map(part => unicode.lower(part.cut(']').0))
})

// The lines of a file, apart from blank ones and comments.
fn rows(file: [u8]) -> List<Text> {
  file.utf8_lossy()
    .lines()
    .filter(line => not line.is_blank() and not line.starts_with("#"))
    .map(line => Text(line))
}

fn reference_verb(row: Str) -> ReferenceVerb {
  cells = row.split_text(" | ").map(cell => cell.split_text(" ").map(word => Text(word)))
  ReferenceVerb {
    infinitive: cells[0][0],
    gerund: cells[0][1],
    participle: cells[0][2],
    present: cells[1],
    subjunctive: cells[2],
    preterite: cells[3],
    imperfect: cells[4][0],
    future: cells[4][1],
    command: three_forms(cells[5]),
    command_with_me: three_forms(cells[6]),
    object: cells[7][0],
  }
}

fn three_forms(words: [Text]) -> Forms? {
  [vos, tu, usted] = words else return none
  Forms { vos, tu, usted }
}

pub fn ReferenceVerb.forms(self, tense: Tense) -> Forms? {
  past_stem = @preterite[3].trim_suffix("ron")
  match tense {
    :present => three_forms(@present)
    :command => @command
    :subjunctive => Forms { vos: @subjunctive[0], tu: @subjunctive[0], usted: @subjunctive[1] }
    :preterite => Forms { vos: @preterite[1], tu: @preterite[1], usted: @preterite[2] }
    :imperfect => with_familiar_s(@imperfect)
    :future => with_familiar_s(@future)
    :conditional => with_familiar_s("{@future.trim_suffix("á")}ía")
    :past_subjunctive => with_familiar_s("{past_stem}ra")
    :literary_subjunctive => with_familiar_s("{past_stem}se")
  }
}

fn with_familiar_s(usted: Str) -> Forms { Forms { vos: "{usted}s", tu: "{usted}s", usted } }

// The command with one or two pronouns attached, where `familiar` is for vos and tú.
pub fn ReferenceVerb.command_with(self, familiar: Str, formal: Str) -> Forms? {
  with_me = try @command_with_me
  Forms {
    vos: in_place_of_me(with_me.vos, familiar),
    tu: in_place_of_me(with_me.tu, familiar),
    usted: in_place_of_me(with_me.usted, formal),
  }
}

const accented_vowels: List<(Text, Text)> = [
  ("a", "á"), ("e", "é"), ("i", "í"), ("o", "ó"), ("u", "ú"),
]

// A command that has no accent with "me" is stressed on its last vowel, which takes one as soon as
// a second pronoun follows.
fn in_place_of_me(with_me: Str, pronouns: Str) -> Text {
  verb = with_me.trim_suffix("me")
  is_one_pronoun = pronouns.size <= 3
  has_accent = accented_vowels.any(pair => verb.contains(pair.1))
  if is_one_pronoun or has_accent {
    verb + pronouns
  } else {
    with_last_vowel_accented(verb) + pronouns
  }
}

fn with_last_vowel_accented(word: Str) -> Text {
  (vowel, accented) = accented_vowels.max_by(pair => word.bytes.find_last(pair.0[0]) else -1)
    else panic("there are five vowels")
  (start, end) = word.cut_last_text(vowel)
  "{start}{accented}{end else ""}"
}

// The infinitive and the gerund, as they're written before two pronouns.
pub fn ReferenceVerb.stressed_hosts(self) -> List<Text> {
  [with_last_vowel_accented(@infinitive), with_last_vowel_accented(@gerund.trim_suffix("o")) + "o"]
}

// What the reference says that a word can be.
pub data Readings { for_reader: List<Forms> = [], may_be_someone_else: Bool = false }

fn add_readings(edit words: Map<Text, Readings>, forms: Forms, is_third_person: Bool) {
  for word in [forms.vos, forms.tu, forms.usted] {
    words.get_or_insert(word, Readings {}).for_reader.push(forms)
  }

  if is_third_person {
    words.get_or_insert(forms.usted, Readings {}).may_be_someone_else = true
  }
}

// Each word that the reference gives a verb, with or without pronouns.
pub fn reference_words() -> Map<Text, Readings> {
  var words = Map<Text, Readings>()
  for verb in reference_verbs {
    for tense in Tense.all {
      // "Está" is a command only with a pronoun.
      if tense == :command and verb.infinitive == "estar" { continue }
      add_readings(edit words, verb.forms(tense) else continue, true)
    }

    for pronouns in ["me", "nos", "le", "les", "lo", "las", "melo", "noslas"] {
      add_readings(edit words, verb.command_with(pronouns, pronouns) else continue, false)
    }

    // With "se", as in "véase", a command may be to nobody in particular.
    for (familiar, formal) in [("te", "se"), ("tela", "sela"), ("sela", "sela")] {
      add_readings(edit words, verb.command_with(familiar, formal) else continue, true)
    }

    for host in verb.stressed_hosts() {
      add_readings(edit words, shared("{host}telo", "{host}selo"), true)
    }

    for word in [verb.preterite[0], verb.preterite[3], "{verb.present[2]}n"] {
      words.get_or_insert(word, Readings {}).may_be_someone_else = true
    }
  }

  words
}

pub fn hastily(word: Str) -> Text {
  word.replace("á", "a").replace("é", "e").replace("í", "i").replace("ó", "o").replace("ú", "u")
}

// Each form for vos or tú that has an accent, as it's typed without that, and what it stands for.
pub fn hasty_words() -> List<(Text, Forms)> {
  gerunds = reference_verbs.map(verb => verb.stressed_hosts()[1])
  all_forms = reference_words().values().flat_map(readings => readings.for_reader)
    + gerunds.map(gerund => shared("{gerund}te", "{gerund}le"))

  var found = Set<(Text, Forms)>()
  for forms in all_forms {
    for word in [forms.vos, forms.tu] {
      if hastily(word) != word and word is not "sé" | "está" { found.add((hastily(word), forms)) }
    }
  }

  found.keys()
}
