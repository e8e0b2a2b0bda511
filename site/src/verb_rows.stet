// The rows of the table of verbs.
import fields
import ./grammar/address { conjugate, shared }
import ./grammar/conjugation { Tense }
import ./grammar/verb_list { verbs }

// The pronouns that a command can be shown with.
pub table Attached | label: Str | familiar: Str | formal: Str {
  nothing          | "nothing"  | ""            | ""
  me               | "me"       | "me"          | "me"
  nos              | "nos"      | "nos"         | "nos"
  lo               | "lo"       | "lo"          | "lo"
  melo             | "me + lo"  | "melo"        | "melo"
  reflexive        | "te or se" | "te"          | "se"
}

pub data VerbRow { infinitive: Text, english: Text, vos: Text, tu: Text, usted: Text }
pub VerbRow is fields.Fields

// Pronouns attach only to commands. A verb that has no command gets dashes.
pub fn verb_rows(tense: Tense, attached: Attached) -> List<VerbRow> {
  pronouns = if tense == :command {
    shared(attached.familiar, attached.formal)
  } else {
    shared("", "")
  }

  verbs.map(verb => {
    forms = conjugate(verb, tense)?.attach(pronouns) else shared("—", "—")
    VerbRow {
      infinitive: verb.infinitive,
      english: verb.english,
      vos: forms.vos,
      tu: forms.tu,
      usted: forms.usted,
    }
  })
}
