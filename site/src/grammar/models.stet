// Works out the parts of a verb that a writer adds, from a familiar verb that it goes like.
import unicode
import ./conjugation { Verb, ends_in_sounded_u, is_vowel, with_y }

pub type Model =
  | regular
  | cerrar
  | contar
  | enviar
  | continuar
  | perder
  | mover
  | conocer
  | tener
  | poner
  | hacer
  | pedir
  | sentir
  | incluir
  | venir
  | traducir

pub fn Model.label(self) -> Text {
  if self == :regular { "regular" } else { "like {@name}" }
}

pub fn Model.fits(self, infinitive: Str) -> Bool { @verb(infinitive) is not none }

// Returns none if the verb ends otherwise than the model, or lacks what the model changes.
pub fn Model.verb(self, infinitive: Str) -> Verb? {
  claim if result is some(verb) { verb.infinitive == infinitive and verb.is_added }
  claim result is none or self == :regular or infinitive.ends_with(@name.last_bytes(2))

  plain = Verb { infinitive, english: "", is_added: true }
  root = if self == :regular {
    infinitive
  } else {
    try infinitive.strip_suffix(@name.last_bytes(2))
  }

  match self {
    :regular => plain
    :cerrar | :perder => Verb { ..plain, stressed: try with_ie(root) }
    :contar | :mover => Verb { ..plain, stressed: try with_ue(root) }
    :enviar => Verb { ..plain, stressed: try with_stress(root, "i", "í") }
    :continuar => Verb { ..plain, stressed: try with_stress(root, "u", "ú") }
    :pedir => Verb { ..plain, stressed: try with_i(root), weak: try with_i(root) }
    :sentir => Verb { ..plain, stressed: try with_ie(root), weak: try with_i(root) }
    :conocer => Verb { ..plain, subjunctive: "{try root.strip_suffix("c")}zc" }
    :incluir => {
      if not ends_in_sounded_u(root) { return none }
      Verb { ..plain, stressed: with_y(root), subjunctive: with_y(root) }
    }
    :traducir => {
      start = try root.strip_suffix("duc")
      Verb { ..plain, subjunctive: "{start}duzc", preterite: "{start}duj" }
    }
    :tener => {
      start = try root.strip_suffix("ten")
      Verb {
        ..plain,
        stressed: "{start}tien",
        subjunctive: "{start}teng",
        preterite: "{start}tuv",
        future: "{start}tendr",
        command: "{start}tén",
      }
    }
    :poner => {
      start = try root.strip_suffix("pon")
      Verb {
        ..plain,
        subjunctive: "{start}pong",
        preterite: "{start}pus",
        future: "{start}pondr",
        participle: "{start}puesto",
        command: "{start}pón",
      }
    }
    :hacer => {
      // "Satisfacer" keeps the f that hacer once had.
      if root.last_bytes(3) is not "hac" | "fac" { return none }
      start = root.trim_suffix("ac")
      Verb {
        ..plain,
        subjunctive: "{start}ag",
        preterite: "{start}ic",
        future: "{start}ar",
        participle: "{start}echo",
        command: "{start}az",
      }
    }
    :venir => {
      start = try root.strip_suffix("ven")
      Verb {
        ..plain,
        stressed: "{start}vien",
        weak: "{start}vin",
        subjunctive: "{start}veng",
        preterite: "{start}vin",
        future: "{start}vendr",
        command: "{start}vén",
      }
    }
  }
}

fn with_i(root: Str) -> Text? {
  (before, some(after)) = root.cut_last('e') else return none
  "{before}i{after}"
}

// No word starts with "ie", so errar has "yerra".
fn with_ie(root: Str) -> Text? {
  (before, some(after)) = root.cut_last('e') else return none
  if before.is_empty() { "ye{after}" } else { "{before}ie{after}" }
}

// No word starts with "ue" either, so oler has "huele". After a g it's "üe", as in "avergüenza".
fn with_ue(root: Str) -> Text? {
  (before, some(after)) = root.cut_last('o') else return none
  diphthong = if before.is_empty() { "hue" } else if before.ends_with("g") { "üe" } else { "ue" }
  before + diphthong + after
}

// The accent parts the stem's last vowel from a vowel beside it, as in "vacía", "aísla" and
// "rehúsa". The u of "jugar" has none beside it, so it's not the vowel that continuar changes.
fn with_stress(root: Str, vowel: Str, accented: Str) -> Text? {
  (start, consonants) = unicode.split_suffix_where(root, letter => not is_vowel(letter))
  before = try start.strip_suffix(vowel)
  follows_vowel = before.trim_suffix("h").char_list().last() is some(letter) and is_vowel(letter)
  if consonants.is_empty() or follows_vowel { before + accented + consonants } else { none }
}
