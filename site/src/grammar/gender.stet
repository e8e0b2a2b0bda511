// Usted's direct object is "lo" for a man and "la" for a woman. Vos and tú have "te" for both.
import json { Json }

pub table Gender | label: Str {
  not_said       | "not said"
  man            | "a man"
  woman          | "a woman"
}

pub Gender is Json
