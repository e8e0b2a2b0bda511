// The small words that say what their neighbors are.

// After these, tú becomes ti. "Entre" and "según" aren't among them.
pub fn is_preposition(word: Str) -> Bool {
  word is "a" | "ante" | "con" | "contra" | "de" | "desde" | "en" | "hacia" | "para" | "por" | "sin"
    | "sobre" | "tras"
}

// These can only come before a noun, unlike "la", which is a pronoun too.
pub fn is_determiner(word: Str) -> Bool {
  word is "el" | "al" | "del" | "un" | "una" | "unos" | "unas" | "mi" | "mis" | "tus" | "su" | "sus"
    | "nuestro" | "nuestra" | "nuestros" | "nuestras" | "cada"
}

pub fn is_article(word: Str) -> Bool {
  word is "el" | "la" | "los" | "las" | "un" | "una" | "unos" | "unas"
}

pub fn is_demonstrative(word: Str) -> Bool {
  word is "este" | "esta" | "estos" | "estas" | "ese" | "esa" | "esos" | "esas"
}

// These say how many, so a plural noun may follow.
pub fn is_quantity(word: Str) -> Bool {
  word is "dos" | "tres" | "cuatro" | "cinco" | "seis" | "siete" | "ocho" | "nueve" | "diez"
    | "cien" | "mil" | "muchos" | "muchas" | "pocos" | "pocas" | "varios" | "varias" | "algunos"
    | "algunas" | "otros" | "otras"
}

pub fn is_usted(word: Str) -> Bool { word is "usted" | "ud." | "ud" | "vd." | "vd" }

pub fn is_title(word: Str) -> Bool {
  word is "sr" | "sra" | "srta" | "dr" | "dra" | "lic" | "ing" | "arq" | "prof"
}

pub fn is_other_subject(word: Str) -> Bool {
  word is "yo" | "él" | "ella" | "ellos" | "ellas" | "esto" | "eso" | "todo" | "algo" | "nada"
    | "nadie" | "alguien" | "quien" | "quién"
}

// These may stand between a subject and its verb, as pronouns do.
pub fn may_follow_subject(word: Str) -> Bool { word is "no" | "ya" | "también" | "mismo" | "misma" }

pub fn is_conjunction(word: Str) -> Bool {
  word is "que" | "y" | "o" | "pero" | "porque" | "si" | "cuando" | "como" | "donde" | "aunque"
}

// "Esta semana" starts a sentence without being its subject.
pub fn is_time(word: Str) -> Bool {
  word is "lunes" | "martes" | "miércoles" | "jueves" | "viernes" | "sábado" | "domingo" | "día"
    | "semana" | "mes" | "año" | "mañana" | "tarde" | "noche" | "vez" | "próximo" | "próxima"
}

// These lend their subject to the verb that follows, as in "podés conectarte".
pub fn is_auxiliary(infinitive: Str) -> Bool {
  infinitive is "deber" | "estar" | "haber" | "ir" | "necesitar" | "poder" | "querer" | "seguir"
    | "tener" | "volver"
}

// What may stand between an auxiliary and its infinitive.
pub fn is_link(word: Str) -> Bool { word is "a" | "que" }
