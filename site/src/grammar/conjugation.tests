import ./verb_list { verbs }

fn listed(infinitive: Str) -> Verb {
  verbs.first_where(verb => verb.infinitive == infinitive) else panic("{infinitive} isn't listed")
}

fn row(infinitive: Str, tense: Tense) -> Text {
  Person.all.filter_map(person => listed(infinitive).form(tense, person)).join(" ")
}

test "a regular verb is conjugated in every tense" {
  expect Tense.all.map(tense => row("avisar", tense)) == [
    "aviso avisás avisas avisa avisamos avisan",
    "avisá avisa avise",
    "avisé avisaste avisaste avisó avisamos avisaron",
    "avisaba avisabas avisabas avisaba avisábamos avisaban",
    "avisaré avisarás avisarás avisará avisaremos avisarán",
    "avisaría avisarías avisarías avisaría avisaríamos avisarían",
    "avise avises avises avise avisemos avisen",
    "avisara avisaras avisaras avisara avisáramos avisaran",
    "avisase avisases avisases avisase avisásemos avisasen",
  ]
  expect row("comer", :present) == "como comés comes come comemos comen"
  expect row("vivir", :present) == "vivo vivís vives vive vivimos viven"
}

test "vos keeps the stem that tú changes" {
  expect row("poder", :present) == "puedo podés puedes puede podemos pueden"
  expect row("pedir", :command) == "pedí pide pida"
  expect row("enviar", :present) == "envío enviás envías envía enviamos envían"
  expect row("dormir", :subjunctive) == "duerma duermas duermas duerma durmamos duerman"
  expect row("pedir", :preterite) == "pedí pediste pediste pidió pedimos pidieron"
}

test "spelling follows the sound" {
  expect row("buscar", :command) == "buscá busca busque"
  expect row("pagar", :command) == "pagá paga pague"
  expect row("empezar", :command) == "empezá empieza empiece"
  expect row("seguir", :command) == "seguí sigue siga"
  expect row("elegir", :command) == "elegí elige elija"
  expect row("leer", :preterite) == "leí leíste leíste leyó leímos leyeron"
  expect row("incluir", :preterite) == "incluí incluiste incluiste incluyó incluimos incluyeron"
  expect row("seguir", :preterite) == "seguí seguiste seguiste siguió seguimos siguieron"
}

fn regular_row(infinitive: Str, tense: Tense) -> Text {
  Person.all.filter_map(person => Verb { infinitive, english: "" }.form(tense, person)).join(" ")
}

test "spelling follows the sound in verbs that aren't built in" {
  expect regular_row("tocar", :command) == "tocá toca toque"
  expect regular_row("proteger", :command) == "protegé protege proteja"
  expect regular_row("vencer", :present) == "venzo vencés vences vence vencemos vencen"
  expect regular_row("esparcir", :command) == "esparcí esparce esparza"
  expect regular_row("averiguar", :command) == "averiguá averigua averigüe"
  expect regular_row("averiguar", :preterite).starts_with("averigüé averiguaste")
  expect regular_row("distinguir", :command) == "distinguí distingue distinga"
  expect regular_row("distinguir", :preterite).ends_with("distinguió distinguimos distinguieron")
  expect regular_row("delinquir", :command) == "delinquí delinque delinca"
  expect regular_row("proveer", :preterite).ends_with("proveíste proveyó proveímos proveyeron")
  expect regular_row("gruñir", :preterite) == "gruñí gruñiste gruñiste gruñó gruñimos gruñeron"
  expect regular_row("bullir", :past_subjunctive).starts_with("bullera bulleras")
  expect regular_row("prohibir", :command) == "prohibí prohíbe prohíba"
  expect regular_row("exhibir", :command) == "exhibí exhibe exhiba"
  expect regular_row("rehusar", :present) == "rehúso rehusás rehúsas rehúsa rehusamos rehúsan"
}

test "irregular verbs have their own forms" {
  expect row("tener", :present) == "tengo tenés tienes tiene tenemos tienen"
  expect row("tener", :future) == "tendré tendrás tendrás tendrá tendremos tendrán"
  expect row("decir", :command) == "decí di diga"
  expect row("decir", :preterite) == "dije dijiste dijiste dijo dijimos dijeron"
  expect row("hacer", :past_subjunctive) == "hiciera hicieras hicieras hiciera hiciéramos hicieran"
  expect row("dar", :past_subjunctive) == "diera dieras dieras diera diéramos dieran"
  expect row("ir", :subjunctive) == "vaya vayas vayas vaya vayamos vayan"
  expect row("ser", :subjunctive) == "sea seas seas sea seamos sean"
  expect row("poder", :command) == ""
}

test "gerunds and participles are formed" {
  expect ["pedir", "leer", "decir", "ir", "ser", "traer"].map(name => listed(name).gerund())
    == ["pidiendo", "leyendo", "diciendo", "yendo", "siendo", "trayendo"]
  expect ["leer", "incluir", "ir", "ver"].map(name => listed(name).past_participle())
    == ["leído", "incluido", "ido", "visto"]
}

expect listed("poder").colloquial_subjunctive() == "podás"

expect verbs.map(verb => verb.infinitive)
  == Set.of(verbs.map(verb => verb.infinitive)).keys().sorted()
