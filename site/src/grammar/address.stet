// The three ways to address a reader, and how a verb is said in each.
import json { Json }
import ./accents
import ./conjugation { Person, Tense, Verb }

pub table Address | label: Str | person: Person {
  vos             | "vos"      | :vos
  tu              | "tú"       | :tu
  usted           | "usted"    | :third
}

pub Address is Json

// One thing to say, in each of the three ways.
pub data Forms { vos: Text, tu: Text, usted: Text }
pub Forms is Json

pub fn Forms.said_to(self, address: Address) -> Str {
  match address {
    :vos => @vos
    :tu => @tu
    :usted => @usted
  }
}

pub fn Forms.map(self, change: fn(Str) -> Text) -> Forms {
  Forms { vos: change(@vos), tu: change(@tu), usted: change(@usted) }
}

// Vos and tú share all of their object pronouns and possessives.
pub fn shared(familiar: Str, formal: Str) -> Forms {
  Forms { vos: familiar, tu: familiar, usted: formal }
}

pub fn conjugate(verb: Verb, tense: Tense) -> Forms? {
  Forms {
    vos: try verb.form(tense, :vos),
    tu: try verb.form(tense, :tu),
    usted: try verb.form(tense, :third),
  }
}

pub fn Forms.attach(self, pronouns: Forms) -> Forms {
  Forms {
    vos: accents.attach(@vos, pronouns.vos),
    tu: accents.attach(@tu, pronouns.tu),
    usted: accents.attach(@usted, pronouns.usted),
  }
}
