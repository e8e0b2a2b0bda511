// The rows of the table of verbs.
import fields
import ./added_verbs { AddedVerbs }
import ./grammar/address { conjugate, shared }
import ./grammar/conjugation { Tense, Verb }
import ./grammar/verb_list { verbs }

// The pronouns that a command can be shown with.
pub table Attached | label: Str | familiar: Str | formal: Str {
  nothing          | "nothing"  | ""            | ""
  me               | "me"       | "me"          | "me"
  nos              | "nos"      | "nos"         | "nos"
  lo               | "lo"       | "lo"          | "lo"
  melo             | "me + lo"  | "melo"        | "melo"
  reflexive        | "te or se" | "te"          | "se"
}

pub data VerbRow { infinitive: Text, english: Text, vos: Text, tu: Text, usted: Text }
pub VerbRow is fields.Fields

// Added verbs come first. Pronouns attach only to commands, and a verb that has none gets dashes.
pub fn verb_rows(added: AddedVerbs, tense: Tense, attached: Attached) -> List<VerbRow> {
  pronouns = if tense == :command {
    shared(attached.familiar, attached.formal)
  } else {
    shared("", "")
  }

  (added.conjugated() + verbs).map(verb => {
    forms = conjugate(verb, tense)?.attach(pronouns) else shared("—", "—")
    VerbRow {
      infinitive: verb.infinitive,
      english: if added.models.get(verb.infinitive) is some(model) {
        "added, {model.label()}"
      } else {
        verb.english
      },
      vos: forms.vos,
      tu: forms.tu,
      usted: forms.usted,
    }
  })
}

pub data PreviewRow { tense: Text, vos: Text, tu: Text, usted: Text }
pub PreviewRow is fields.Fields

// What a writer checks before saving a verb.
pub fn preview_rows(verb: Verb) -> List<PreviewRow> {
  [Tense.present, :command, :subjunctive].filter_map(tense => {
    forms = try conjugate(verb, tense)
    PreviewRow { tense: tense.label, vos: forms.vos, tu: forms.tu, usted: forms.usted }
  })
}
