import ./address { conjugate, shared }
import ./conjugation { Person, Tense }
import ./helpers { ReferenceVerb, reference_verbs }

fn offered(infinitive: Str) -> Text {
  Model.all.filter(model => model.fits(infinitive)).map(model => model.name).join(" ")
}

test "a model is offered only if it ends alike, and has something to change" {
  expect offered("medir") == "regular pedir sentir"
  expect offered("forzar") == "regular contar"
  expect offered("regar") == "regular cerrar"
  expect offered("vaciar") == "regular enviar"
  expect offered("efectuar") == "regular cerrar continuar"
  expect offered("obtener") == "regular perder mover tener"
  expect offered("nacer") == "regular conocer"
  expect offered("deshacer") == "regular perder conocer hacer"
  expect offered("suponer") == "regular mover poner"
  expect offered("prevenir") == "regular pedir sentir venir"
  expect offered("construir") == "regular incluir"
  expect offered("traducir") == "regular traducir"
  for infinitive in ["jugar", "visitar", "distinguir", "lucir", "batir", "valer"] {
    expect offered(infinitive) == "regular"
  }
}

fn like(model: Model, infinitive: Str) -> Verb {
  model.verb(infinitive) else panic("{model.name} doesn't fit {infinitive}")
}

// The present for yo, vos and tú, the commands, the preterite for yo, tú and usted, the future
// and the gerund.
fn parts(model: Model, infinitive: Str) -> Text {
  verb = like(model, infinitive)
  wanted: List<(Tense, List<Person>)> = [
    (:present, [:yo, :vos, :tu]),
    (:command, [:tu, :third]),
    (:preterite, [:yo, :tu, :third]),
    (:future, [:tu]),
  ]
  forms = wanted.flat_map(((tense, persons)) => persons.filter_map(it => verb.form(tense, it)))
  "{forms.join(" ")} {verb.gerund()}"
}

const by_hand: List<(Model, Text, Text)> = [
  (:cerrar, "regar", "riego regás riegas riega riegue regué regaste regó regarás regando"),
  (:cerrar, "errar", "yerro errás yerras yerra yerre erré erraste erró errarás errando"),
  (
    :cerrar,
    "encerrar",
    "encierro encerrás encierras encierra encierre encerré encerraste encerró encerrarás encerrando",
  ),
  (:contar, "forzar", "fuerzo forzás fuerzas fuerza fuerce forcé forzaste forzó forzarás forzando"),
  (
    :contar,
    "colgar",
    "cuelgo colgás cuelgas cuelga cuelgue colgué colgaste colgó colgarás colgando",
  ),
  (:enviar, "vaciar", "vacío vaciás vacías vacía vacíe vacié vaciaste vació vaciarás vaciando"),
  (:enviar, "aislar", "aíslo aislás aíslas aísla aísle aislé aislaste aisló aislarás aislando"),
  (:continuar, "actuar", "actúo actuás actúas actúa actúe actué actuaste actuó actuarás actuando"),
  (
    :perder,
    "verter",
    "vierto vertés viertes vierte vierta vertí vertiste vertió verterás vertiendo",
  ),
  (
    :mover,
    "torcer",
    "tuerzo torcés tuerces tuerce tuerza torcí torciste torció torcerás torciendo",
  ),
  (:mover, "oler", "huelo olés hueles huele huela olí oliste olió olerás oliendo"),
  (
    :conocer,
    "crecer",
    "crezco crecés creces crece crezca crecí creciste creció crecerás creciendo",
  ),
  (
    :tener,
    "obtener",
    "obtengo obtenés obtienes obtén obtenga obtuve obtuviste obtuvo obtendrás obteniendo",
  ),
  (
    :poner,
    "suponer",
    "supongo suponés supones supón suponga supuse supusiste supuso supondrás suponiendo",
  ),
  (
    :hacer,
    "rehacer",
    "rehago rehacés rehaces rehaz rehaga rehíce rehiciste rehízo reharás rehaciendo",
  ),
  (
    :hacer,
    "deshacer",
    "deshago deshacés deshaces deshaz deshaga deshice deshiciste deshizo desharás deshaciendo",
  ),
  (:pedir, "medir", "mido medís mides mide mida medí mediste midió medirás midiendo"),
  (:pedir, "regir", "rijo regís riges rige rija regí registe rigió regirás rigiendo"),
  (:pedir, "teñir", "tiño teñís tiñes tiñe tiña teñí teñiste tiñó teñirás tiñendo"),
  (:sentir, "herir", "hiero herís hieres hiere hiera herí heriste hirió herirás hiriendo"),
  (
    :incluir,
    "argüir",
    "arguyo argüís arguyes arguye arguya argüí argüiste arguyó argüirás arguyendo",
  ),
  (
    :incluir,
    "rehuir",
    "rehúyo rehuís rehúyes rehúye rehúya rehuí rehuiste rehuyó rehuirás rehuyendo",
  ),
  (
    :venir,
    "prevenir",
    "prevengo prevenís previenes prevén prevenga previne previniste previno prevendrás previniendo",
  ),
  (
    :traducir,
    "traducir",
    "traduzco traducís traduces traduce traduzca traduje tradujiste tradujo traducirás traduciendo",
  ),
]

test "each model gives the forms that were written out by hand" {
  for (model, infinitive, expected) in by_hand { expect parts(model, infinitive) == expected }
  expect Model.all.filter(model => not by_hand.any(row => row.0 == model)) == [:regular]
}

test "of several vowels the stem's last one changes, and keeps its sound" {
  expect like(:contar, "comprobar").form(:command, :third) == "compruebe"
  expect like(:contar, "avergonzar").form(:command, :third) == "avergüence"
  expect like(:pedir, "perseguir").form(:command, :third) == "persiga"
  expect like(:sentir, "referir").form(:subjunctive, :we) == "refiramos"
  expect like(:hacer, "satisfacer").form(:preterite, :third) == "satisfizo"
  expect like(:traducir, "reducir").form(:past_subjunctive, :tu) == "redujeras"
}

fn agrees(verb: Verb, reference: ReferenceVerb) -> Bool {
  has_commands = reference.command is not none
  Tense.all.all(tense => {
    conjugate(verb, tense) == reference.forms(tense) or (tense == :command and not has_commands)
  })
    and verb.gerund() == reference.gerund
    and (not has_commands
      or conjugate(verb, :command)?.attach(shared("me", "me")) == reference.command_with_me)
}

// Tener, poner and venir can't be added, and only their compounds have an accent in the command.
test "some model gives every form in the reference, but for these verbs" {
  unmatched = reference_verbs.filter(reference => {
    not Model.all.any(
      model => model.verb(reference.infinitive) is some(it) and agrees(it, reference)
    )
  })

  expect unmatched.map(verb => verb.infinitive).join(" ")
    == "andar dar decir dormir estar haber ir poder poner querer reunir saber salir ser tener traer venir ver"
}
