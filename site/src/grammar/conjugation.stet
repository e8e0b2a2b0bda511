// Conjugates a verb from its infinitive and the few parts that can't be guessed.
import unicode

// Usted has no forms of its own. It borrows the third person's, which is the root of most doubts.
pub type Person = yo | vos | tu | third | we | they

pub table Tense        | label: Str {
  present              | "present"
  command              | "command"
  preterite            | "preterite"
  imperfect            | "imperfect"
  future               | "future"
  conditional          | "conditional"
  subjunctive          | "subjunctive"
  past_subjunctive     | "past subjunctive"
  literary_subjunctive | "past subjunctive in -se"
}

// What a "te" beside the verb usually is, which decides what it becomes for usted.
pub type Object = indirect | direct | reflexive | unclear

pub data Verb {
  infinitive: Text,
  english: Text,
  object: Object = :unclear,
  // The stem where it's stressed, as in "cuent-as".
  stressed: Text? = none,
  // The stem that some -ir verbs have before a stressed a or a diphthong, as in "pid-ió".
  weak: Text? = none,
  // The stem of the yo form and the subjunctive, as in "teng-a".
  subjunctive: Text? = none,
  // The stem of a strong preterite, as in "tuv-iste".
  preterite: Text? = none,
  // The stem of the future and the conditional, as in "tendr-ás".
  future: Text? = none,
  participle: Text? = none,
  // A tú command that isn't the same as the third person, as in "ten".
  command: Text? = none,
  takes_commands: Bool = true,
  // A writer added it, so nobody has checked its forms against a dictionary.
  is_added: Bool = false,
}

type Family = ar | er | ir

// Each row goes through the persons in order. A dash is a form that doesn't exist.
table endings(tense: Tense, family: Family) -> Str {
  :present              | :ar => "o ás as a amos an"
  :present              | :er => "o és es e emos en"
  :present              | :ir => "o ís es e imos en"
  :command              | :ar => "- á a e - -"
  :command              | :er => "- é e a - -"
  :command              | :ir => "- í e a - -"
  :preterite            | :ar => "é aste aste ó amos aron"
  :preterite            | _   => "í iste iste ió imos ieron"
  :imperfect            | :ar => "aba abas abas aba ábamos aban"
  :imperfect            | _   => "ía ías ías ía íamos ían"
  :future               | _   => "é ás ás á emos án"
  :conditional          | _   => "ía ías ías ía íamos ían"
  :subjunctive          | :ar => "e es es e emos en"
  :subjunctive          | _   => "a as as a amos an"
  :past_subjunctive     | :ar => "ara aras aras ara áramos aran"
  :past_subjunctive     | _   => "iera ieras ieras iera iéramos ieran"
  :literary_subjunctive | :ar => "ase ases ases ase ásemos asen"
  :literary_subjunctive | _   => "iese ieses ieses iese iésemos iesen"
}

const strong_preterite_endings = "e iste iste o imos ieron"

fn irregular_row(infinitive: Str, tense: Tense) -> Str? {
  match (infinitive, tense) {
    ("ser", :present) => "soy sos eres es somos son"
    ("ser", :command) => "- sé sé sea - -"
    ("ser", :imperfect) => "era eras eras era éramos eran"
    ("ir", :present) => "voy vas vas va vamos van"
    ("ir", :command) => "- andá ve vaya - -"
    ("ir", :imperfect) => "iba ibas ibas iba íbamos iban"
    ("ser" | "ir", :preterite) => "fui fuiste fuiste fue fuimos fueron"
    ("ser" | "ir", :past_subjunctive) => "fuera fueras fueras fuera fuéramos fueran"
    ("ser" | "ir", :literary_subjunctive) => "fuese fueses fueses fuese fuésemos fuesen"
    ("estar", :present) => "estoy estás estás está estamos están"
    ("estar", :command) => "- está está esté - -"
    ("estar", :subjunctive) => "esté estés estés esté estemos estén"
    ("haber", :present) => "he has has ha hemos han"
    ("saber", :present) => "sé sabés sabes sabe sabemos saben"
    ("dar", :present) => "doy das das da damos dan"
    ("dar", :command) => "- da da dé - -"
    ("dar", :preterite) => "di diste diste dio dimos dieron"
    ("dar", :subjunctive) => "dé des des dé demos den"
    ("ver", :present) => "veo ves ves ve vemos ven"
    ("ver", :command) => "- ve ve vea - -"
    ("ver", :preterite) => "vi viste viste vio vimos vieron"
    ("ver", :imperfect) => "veía veías veías veía veíamos veían"
    else => none
  }
}

// Returns none for a command that doesn't exist, such as one to oneself.
pub fn Verb.form(self, tense: Tense, person: Person) -> Text? {
  if tense == :command and not @takes_commands { return none }
  if irregular_row(@infinitive, tense) is some(row) { return column(row, person) }
  if tense == :command and person == :tu and @command is some(command) { return command }

  match tense {
    :present | :command | :subjunctive => @present_form(tense, person)
    :preterite | :past_subjunctive | :literary_subjunctive => @past_form(tense, person)
    :imperfect => @root() + (try @ending(tense, person))
    :future | :conditional => (@future else @infinitive) + (try @ending(tense, person))
  }
}

// Whether a likelier reading from this verb may rule out one from the other. If either was added,
// nobody has checked that it's safe to, so both are offered.
pub fn Verb.may_rule_out(self, other: Verb) -> Bool {
  @infinitive == other.infinitive or not (@is_added or other.is_added)
}

// Many people say "podás" where the standard in Argentina is "puedas".
pub fn Verb.colloquial_subjunctive(self) -> Text {
  ending = if @family() == :ar { "és" } else { "ás" }
  if @subjunctive is some(stem) { return stem + ending }
  @joined(@unstressed_subjunctive_stem(), ending)
}

pub fn Verb.gerund(self) -> Text {
  if @infinitive == "ir" { return "yendo" }
  @joined(@weak else @root(), if @family() == :ar { "ando" } else { "iendo" })
}

pub fn Verb.past_participle(self) -> Text {
  @participle else @joined(@root(), if @family() == :ar { "ado" } else { "ido" })
}

fn Verb.present_form(self, tense: Tense, person: Person) -> Text? {
  ending = try @ending(tense, person)
  is_subjunctive = tense == :subjunctive or (tense == :command and person == :third)
  if (is_subjunctive or person == :yo) and @subjunctive is some(stem) {
    return if person == :we { stem + ending } else { with_hiatus(stem) + ending }
  }

  stem = match person {
    :we if is_subjunctive => @unstressed_subjunctive_stem()
    :we | :vos if not is_subjunctive => @root()
    else => with_hiatus(@stressed else @root())
  }

  @joined(stem, ending)
}

fn Verb.unstressed_subjunctive_stem(self) -> Text {
  if @family() == :ir { @weak else @root() } else { @root() }
}

fn Verb.past_form(self, tense: Tense, person: Person) -> Text? {
  if @preterite is some(stem) {
    row = if tense == :preterite { strong_preterite_endings } else { endings(tense, :er) }
    ending = try column(row, person)
    if ending is "e" | "o" { return @joined(with_hiatus(stem), ending) }

    // A j swallows the i of a diphthong, as in "dijera".
    return stem + if stem.ends_with("j") and has_glide(ending) { ending[1..] } else { ending }
  }

  ending = try @ending(tense, person)
  @joined(if has_glide(ending) { @weak else @root() } else { @root() }, ending)
}

// Joins a stem and an ending, and respells the place where they meet so that it keeps its sound.
fn Verb.joined(self, stem: Str, ending: Str) -> Text {
  if @family() == :ar {
    if not starts_with_any(ending, ["e", "é"]) { return stem + ending }
    return respelled(stem, [("c", "qu"), ("g", "gu"), ("gu", "gü"), ("z", "c")]) + ending
  }

  if starts_with_any(ending, ["a", "á", "o"]) {
    return respelled(stem, [("c", "z"), ("g", "j"), ("gu", "g"), ("qu", "c")]) + ending
  }

  ends_in_strong_vowel = ["a", "e", "o"].any(vowel => stem.ends_with(vowel))
  if has_glide(ending) {
    if ends_in_strong_vowel or ends_in_sounded_u(stem) { return with_y(stem) + ending[1..] }
    if stem.ends_with("ñ") or stem.ends_with("ll") { return stem + ending[1..] }
  }

  if ends_in_strong_vowel and ending.starts_with("i") {
    "{stem}í{ending[1..]}"
  } else {
    stem + ending
  }
}

// The u of "gu" and "qu" is silent, unless it has two dots.
pub fn ends_in_sounded_u(stem: Str) -> Bool {
  stem.ends_with("ü") or (stem.ends_with("u") and stem.last_bytes(2) is not "gu" | "qu")
}

// Before a y the u needs no dots, as in "arguye".
pub fn with_y(stem: Str) -> Text { respelled(stem, [("ü", "u")]) + "y" }

// An h doesn't part two vowels, so a stressed i or u after one takes an accent, as in "prohíbe".
fn with_hiatus(stem: Str) -> Text {
  (start, consonants) = unicode.split_suffix_where(stem, letter => not is_vowel(letter))
  if start.last_bytes(3) is not "ahi" | "ehi" | "ohi" | "ahu" | "ehu" | "ohu" { return stem }
  respelled(start, [("i", "í"), ("u", "ú")]) + consonants
}

pub fn is_vowel(letter: Char) -> Bool {
  letter is 'a' | 'e' | 'i' | 'o' | 'u' | 'á' | 'é' | 'í' | 'ó' | 'ú' | 'ü'
}

fn Verb.root(self) -> Str { @infinitive[..@infinitive.size - 2] }

fn Verb.family(self) -> Family {
  if @infinitive.ends_with("ar") { :ar } else if @infinitive.ends_with("er") { :er } else { :ir }
}

fn Verb.ending(self, tense: Tense, person: Person) -> Text? {
  column(endings(tense, @family()), person)
}

fn column(row: Str, person: Person) -> Text? {
  cell = row.split_text(" ")[Int(person)]
  if cell == "-" { none } else { cell }
}

fn has_glide(ending: Str) -> Bool { starts_with_any(ending, ["ie", "ié", "ió"]) }

fn starts_with_any(text: Str, starts: [Str]) -> Bool {
  starts.any(start => text.starts_with(start))
}

fn respelled(stem: Str, changes: [(Str, Str)]) -> Text {
  for (from, to) in changes {
    if stem.strip_suffix(from) is some(start) { return start + to }
  }

  stem
}
