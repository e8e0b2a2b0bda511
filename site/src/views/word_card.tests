import test_tabs { css, open_tab }
import ../helpers {
  add_verb, letter, open_pasted, open_with, set_gender, ticks, tu_client, usted_client, vos_client,
}

with test_tabs

test "uncertain words wait, and are asked about one after another" {
  tab = open_with("Si puede, avisale a su jefa.", vos_client)
  expect letter(tab) == "Si puede, avisale a su jefa."
  expect tab.texts(css(".snippet")) == ["Si puede, avisale a su"]
  expect tab.texts(css(".count")) == ["2 to answer"]
  expect tab.texts(css(".choice b")) == ["podés", "puede"]
  tab.click("podés: poder, present")
  expect letter(tab) == "Si podés, avisale a su jefa."
  expect tab.texts(css(".count")) == ["1 to answer"]
  tab.click("su: leave as typed")
  expect letter(tab) == "Si podés, avisale a su jefa."
  expect tab.texts(css(".done")) == ["1 word converted, and no questions left."]
}

test "an answer holds for every client, after a reload and after an edit elsewhere" {
  tab = open_with("Hola. ¿Puede venir?", vos_client)
  tab.click("Podés: poder, present")
  tab.click(tu_client)
  tab.reload()
  expect letter(tab) == "Hola. ¿Puedes venir?"
  tab.paste("Draft", " Gracias.")
  expect letter(tab).contains("¿Puedes venir?") and letter(tab).contains("Gracias.")
}

test "te is asked about when usted needs to know who the reader is" {
  tab = open_with("Mañana te llamo.", usted_client)
  expect tab.texts(css(".choice b")) == ["lo", "la", "le", "te"]
  tab.click("la: direct object, to a woman")
  expect letter(tab) == "Mañana la llamo."
}

test "one answer covers a verb and its se" {
  tab = open_with("No se preocupe si va a conectarse.", vos_client)
  expect tab.texts(css(".count")) == ["2 to answer"]
  tab.click("te preocupes: preocupar, subjunctive")
  tab.click("vas a conectarte: ir, present")
  expect letter(tab) == "No te preocupes si vas a conectarte."
}

test "a se that's typed after its verb was answered is asked about again" {
  tab = open_with("¿Puede", vos_client)
  tab.click("Podés: poder, present")
  tab.paste("Draft", " reunirse?")
  expect letter(tab) == "¿Puede reunirse?"
  tab.click("Podés reunirte: poder, present")
  expect letter(tab) == "¿Podés reunirte?"
}

test "a double click answers one question" {
  tab = open_with("su casa y su auto", vos_client)
  tab.double_click("tu: possessive")
  expect letter(tab) == "tu casa y su auto"
}

test "a converted word shows its three forms, and can be overruled and restored" {
  tab = open_with("Mandámelo ya.", usted_client)
  tab.click("Mándemelo")
  expect tab.texts(css(".forms dd")) == ["Mandámelo", "Mándamelo", "Mándemelo"]
  tab.click("Mandámelo: leave as typed")
  expect letter(tab) == "Mandámelo ya."
  tab.press_in(css(".word"), "enter")
  tab.click("Mándemelo: mandar, command with “melo”")
  expect letter(tab) == "Mándemelo ya."
}

test "a word that was set aside is listed, and converts on a click" {
  tab = open_with("Si las pruebas, deployá.", vos_client)
  expect tab.texts(css(".note")) == [
    "Not on the verb list, so check by hand: deployá",
    "Probably not about your reader, so left as typed: pruebas",
  ]
  tab.click("pruebas")
  tab.click("probás: probar, present")
  expect letter(tab) == "Si las probás, deployá."
}

test "the card lets go of its word on Escape, or when another tab changes the draft" {
  tab = open_with("Avisame.", tu_client)
  tab.click("Avísame")
  expect tab.count(css(".forms")) == 1
  tab.press("escape")
  expect tab.count(css(".forms")) == 0
  tab.click("Avísame")
  open_tab("/").type("Draft", "Fijate.")
  expect letter(tab) == "Fíjate." and tab.count(css(".forms")) == 0
}

test "the card says why it asks, and when the answer makes no difference" {
  tab = open_with("¿Puede?", tu_client)
  expect tab.texts(css(".why"))
    == ["It might be about someone else. Convert it only if it's about your reader."]
  tab.click(usted_client)
  tab.click("Puede")
  expect tab.texts(css(".why"))
    == ["It might be about someone else. For this client it's spelled the same either way."]
}

test "the card has its own words for the writer, a noun, a missing accent and an unclear te" {
  tab = open_pasted("Escribí hoy. Si pagas, venis y te llamo.", usted_client)
  expect tab.texts(css(".count")) == ["4 to answer"]
  advice = "Convert it only if it's about your reader."
  for (word, why) in [
    ("Escribí", "It might be about you, the writer. {advice}"),
    ("pagas", "It might be a noun, or some other word. {advice}"),
    ("venis", "It might be a verb that's missing its accent. {advice}"),
    ("te", "It's about your reader, but may mean more than one thing. Which is it?"),
  ] {
    tab.click(word)
    expect tab.texts(css(".why")) == [why]
  }
}

test "an answer moves with its word, and is forgotten when the subject changes" {
  tab = open_with("Puede venir.", tu_client)
  tab.click("Puedes: poder, present")
  tab.press_in("Draft", "home")
  tab.paste("Draft", "Hola, Inés. ")
  expect letter(tab) == "Hola, Inés. Puedes venir."
  tab.paste("Draft", "Ana ")
  expect letter(tab) == "Hola, Inés. Ana Puede venir."
}

test "an example starts with no answers" {
  tab = open_tab("/")
  tab.click("Puedes reunirte: poder, present")
  expect tab.count(css(".question")) == 0
  tab.click("Examples")
  tab.click("A message that mixes all three")
  expect tab.texts(css(".question")) == ["Puede", "reunirse"]
}

test "the word that's on the card is outlined, and so is the choice in force" {
  tab = open_with("Avisame si puede.", tu_client)
  expect tab.texts(css(".word[aria-current=true]")) == ["puede"]
  expect tab.count(css(".choice[aria-pressed=true]")) == 0
  tab.click("Avísame")
  expect tab.texts(css(".word[aria-current=true]")) == ["Avísame"]
  expect tab.texts(css(".choice[aria-pressed=true] b")) == ["Avísame"]
}

test "two tabs that answer and edit the same draft keep each other's answers" {
  first = open_with("Puede venir. Traiga su clave.", tu_client)
  second = open_tab("/")
  first.click("Puedes: poder, present")
  second.click("su")
  second.click("tu: possessive")
  first.press_in("Draft", "home")
  first.paste("Draft", "Hola. ")
  second.click("Trae: traer, command")
  expect letter(first) == "Hola. Puedes venir. Trae tu clave."
  expect letter(second) == "Hola. Puedes venir. Trae tu clave."
}

test "an answer is forgotten when the words after it come to be about someone else" {
  tab = open_with("Hola, Inés. No se preocupe", vos_client)
  tab.click("te preocupes: preocupar, subjunctive")
  for _ in "preocupe".chars { tab.press_in("Draft", "backspace") }
  tab.paste("Draft", "rompe.")
  expect letter(tab) == "Hola, Inés. No se rompe."

  tab.type("Draft", "Le envío el informe")
  tab.click("Te: object")
  tab.paste("Draft", " a Juan.")
  expect letter(tab) == "Le envío el informe a Juan."
}

test "a verb that's missing its accent waits, and gets the right one when it's answered" {
  tab = open_with("¿Podrias venir? Necesito que me envies el contrato.", usted_client)
  expect letter(tab) == "¿Podrias venir? Necesito que me envies el contrato."
  expect tab.texts(css(".count")) == ["2 to answer"]
  tab.click("Podría: poder, conditional")
  tab.click("envíe: enviar, subjunctive")
  expect letter(tab) == "¿Podría venir? Necesito que me envíe el contrato."
  tab.click(vos_client)
  expect letter(tab) == "¿Podrías venir? Necesito que me envíes el contrato."
  expect tab.texts(css(".verdict")) == ["All in vos or tú."]
}

test "an infinitive with te that's missing its accent waits, and ordinary words stay" {
  tab = open_with("Voy a mandartelo hoy.", usted_client)
  expect tab.texts(css(".count")) == ["1 to answer"]
  tab.click("mandárselo: before another pronoun")
  expect letter(tab) == "Voy a mandárselo hoy."
  tab.type("Draft", "Son ofertas serias, de veras.")
  expect letter(tab) == "Son ofertas serias, de veras."
}

test "a question about te doesn't offer the other gender" {
  tab = open_with("Te llamo un taxi. Te llamo el lunes.", usted_client)
  set_gender(tab, "a woman")
  expect tab.texts(css(".count")) == ["2 to answer"]
  for choice in ["Le: to or for the reader", "La: direct object, to a woman"] {
    expect tab.texts(css(".choice b")) == ["La", "Le", "Te"]
    tab.click(choice)
  }

  expect letter(tab) == "Le llamo un taxi. La llamo el lunes." and ticks(tab).1
}

test "an answer of lo or la follows the client, and is as it was clicked if that's not said" {
  tab = open_with("Un gusto saludarte. Te agrego al grupo.", usted_client)
  set_gender(tab, "a man")
  expect tab.texts(css(".question")) == ["saludarte", "Te"]
  expect tab.texts(css(".choice b")) == ["saludarlo", "saludarle", "saludarse", "saludarte"]
  tab.click("saludarlo: direct object, to a man")
  tab.click("Lo: direct object, to a man")
  expect letter(tab) == "Un gusto saludarlo. Lo agrego al grupo."

  set_gender(tab, "a woman")
  expect letter(tab) == "Un gusto saludarla. La agrego al grupo." and ticks(tab).1
  tab.click("La")
  expect tab.texts(css(".forms dd")) == ["Te", "Te", "La"]
  expect tab.texts(css(".choice[aria-pressed=true] b")) == ["La"]

  set_gender(tab, "not said")
  expect letter(tab) == "Un gusto saludarlo. Lo agrego al grupo."
}

test "an answer from before a verb was added follows the client too" {
  tab = open_with("Te equivocás.", usted_client)
  tab.click("Lo: direct object, to a man")
  add_verb(tab, "equivocar")
  set_gender(tab, "a woman")
  expect letter(tab) == "La equivoca."
}

test "an answer for the other gender lapses with its verb" {
  tab = open_with("Quiero felicitarte.", usted_client)
  add_verb(tab, "felicitar")
  tab.click("felicitarlo: direct object, to a man")
  set_gender(tab, "a woman")
  expect letter(tab) == "Quiero felicitarla."
  tab.click("Remove felicitar")
  add_verb(tab, "felicitar")
  expect tab.texts(css(".question")) == ["felicitarte"]
}

test "a formal letter is reused for the next client, once its lo is known to be the reader" {
  draft = "Lo llamo mañana. Quiero invitarla. A Juan lo espero."
  tab = open_with(draft, usted_client)
  set_gender(tab, "a woman")
  expect letter(tab) == draft and not ticks(tab).1
  expect tab.texts(css(".question")) == ["Lo", "lo"] and tab.texts(css(".choice b")) == ["La", "Lo"]
  expect tab.texts(css(".why"))
    == ["It might be about someone else. Convert it only if it's about your reader."]
  tab.click("La: direct object, to a woman")
  tab.click("lo: leave as typed")
  expect letter(tab) == "La llamo mañana. Quiero invitarla. A Juan lo espero." and ticks(tab).1
  tab.click("La")
  expect tab.texts(css(".choice[aria-pressed=true] b")) == ["La"]
  tab.click("Close")

  set_gender(tab, "a man")
  tab.click("invitarlo: direct object, to a man")
  expect letter(tab) == "Lo llamo mañana. Quiero invitarlo. A Juan lo espero." and ticks(tab).1
  set_gender(tab, "not said")
  expect letter(tab) == draft
  tab.click(tu_client)
  expect letter(tab) == "Te llamo mañana. Quiero invitarte. A Juan lo espero."
}

test "a lo that was answered for another client needs no second answer" {
  tab = open_with("Lo saludo.", vos_client)
  tab.click("Te: object")
  tab.click(usted_client)
  set_gender(tab, "a woman")
  expect letter(tab) == "La saludo." and ticks(tab).1
}

test "a word for the reader is asked about after an article, or in capitals" {
  tab = open_pasted(
    "Al registrarte, aceptás los términos. Te mando el tuyo. A la una podés venir. POR FAVOR REVISÁ EL CONTRATO.",
    usted_client,
  )
  expect tab.texts(css(".question")) == ["registrarte", "tuyo", "podés", "REVISÁ"]
  for choice in [
    "registrarse: done to oneself",
    "suyo: possessive",
    "puede: poder, present",
    "REVISE: revisar, command",
  ] {
    expect not ticks(tab).1
    tab.click(choice)
  }

  expect ticks(tab).1
  expect letter(tab)
    == "Al registrarse, acepta los términos. Le mando el suyo. A la una puede venir. POR FAVOR REVISE EL CONTRATO."
  tab.click(tu_client)
  expect ticks(tab).1
  expect letter(tab)
    == "Al registrarte, aceptas los términos. Te mando el tuyo. A la una puedes venir. POR FAVOR REVISA EL CONTRATO."
}

test "a verb after la, or after no las, is asked about, and a noun after las isn't" {
  tab = open_pasted("¿Me la mandas hoy? Si la pruebas, avísame. No las edites.", usted_client)
  add_verb(tab, "editar")
  expect tab.texts(css(".question")) == ["mandas", "pruebas", "edites"]
  for choice in [
    "manda: mandar, present",
    "prueba: probar, present",
    "edite: editar, subjunctive",
  ] {
    expect not ticks(tab).1
    tab.click(choice)
  }

  expect letter(tab) == "¿Me la manda hoy? Si la prueba, avíseme. No las edite." and ticks(tab).1
  tab.type("Draft", "Las pruebas salieron bien y el informe llegó.")
  expect letter(tab) == "Las pruebas salieron bien y el informe llegó." and ticks(tab).1
}

test "a surname after a title is asked about" {
  tab = open_pasted("Hablá con el Dr. Vives y la Sra. Ponte.", usted_client)
  expect tab.texts(css(".question")) == ["Vives", "Ponte"]
  expect tab.texts(css(".why"))
    == ["With those capitals it might be a name. Convert it only if it's about your reader."]
  tab.click("Vives: leave as typed")
  tab.click("Ponte: leave as typed")
  expect letter(tab) == "Hable con el Dr. Vives y la Sra. Ponte." and ticks(tab).1
}

test "a surname after a title isn't taken for an unlisted verb" {
  tab = open_pasted("Saludá a la Sra. Olarte y al Dr. Vives. Felicitarte es poco.", usted_client)
  expect letter(tab) == "Salude a la Sra. Olarte y al Dr. Vives. Felicitarte es poco."
  expect tab.texts(css(".question")) == ["Vives"]
  expect tab.texts(css(".note")) == ["Not on the verb list, so check by hand: Felicitarte"]
}

test "a tu before siempre or a command is asked about, and one before a noun isn't" {
  tab = open_pasted("Tu siempre dices eso. Tu dime cuándo.", usted_client)
  expect tab.texts(css(".question")) == ["Tu", "Tu"]
  for _ in 0..2 { tab.click("Usted: subject, missing its accent") }

  expect letter(tab) == "Usted siempre dice eso. Usted dígame cuándo." and ticks(tab).1
  tab.type("Draft", "Tu cuenta está lista. Desde tu panel podés entrar.")
  expect letter(tab) == "Su cuenta está lista. Desde su panel puede entrar." and ticks(tab).1
}

test "a tu before a command is asked about, unless that's also a noun" {
  tab = open_pasted("Tu tomate y tu vela llegaron. Tu hace lo mismo. Tu mandame eso.", usted_client)
  expect letter(tab) == "Su tomate y su vela llegaron. Tu hace lo mismo. Tu mándeme eso."
  expect tab.texts(css(".question")) == ["Tu", "Tu"]
  expect tab.texts(css(".faint")) == ["tomate", "vela", "hace"]
}

test "a woman's lo is asked about on an earlier verb, or across an aside" {
  tab = open_pasted(
    "Disculpe por no haberlo llamado. Esperamos poderlo ayudar. Lo vamos, sin falta, a llamar. Lo re esperamos.",
    usted_client,
  )
  set_gender(tab, "a woman")
  expect tab.texts(css(".count")) == ["4 to answer"]
  for spelling in ["haberla", "poderla", "La", "La"] {
    expect not ticks(tab).1
    tab.click("{spelling}: direct object, to a woman")
  }

  expect ticks(tab).1
  expect letter(tab)
    == "Disculpe por no haberla llamado. Esperamos poderla ayudar. La vamos, sin falta, a llamar. La re esperamos."
  tab.type("Draft", "Lo revisamos y la llamamos.")
  expect ticks(tab).1
}

test "a title's period doesn't stop the search for a lo's verb, but an answer looks no further" {
  tab = open_pasted("Lo paso a ver, Sra. Paz, para saludar.", usted_client)
  set_gender(tab, "a woman")
  expect tab.texts(css(".question")) == ["Lo"]
  tab.click("La: direct object, to a woman")
  tab.press_in("Draft", "ctrl+end")
  tab.press("arrowleft")
  tab.paste("Draft", " hoy")
  expect letter(tab) == "La paso a ver, Sra. Paz, para saludar hoy." and ticks(tab).1
  tab.type("Draft", "Lo paso a ver. Voy a saludar.")
  expect tab.count(css(".question")) == 0
}

test "a man's la is asked about on an earlier verb, but not if it stands alone" {
  tab = open_pasted("Disculpe por no haberla llamado.", usted_client)
  set_gender(tab, "a man")
  expect tab.texts(css(".count")) == ["1 to answer"]
  tab.click("haberlo: direct object, to a man")
  expect letter(tab) == "Disculpe por no haberlo llamado." and ticks(tab).1
  tab.type("Draft", "Le mando la factura para ayudar.")
  expect ticks(tab).1
}

test "a woman's lo on an unlisted verb is named, and asked about once the verb is added" {
  tab = open_pasted("Esperamos lograrlo contactar.", usted_client)
  set_gender(tab, "a woman")
  expect tab.texts(css(".note")) == ["Not on the verb list, so check by hand: lograrlo"]
  expect not ticks(tab).1
  tab.click("Add “lograr”")
  tab.click("Save")
  tab.click("lograrla: direct object, to a woman")
  expect letter(tab) == "Esperamos lograrla contactar." and ticks(tab).1
}

test "an answer lasts when a longer paragraph is pasted over, and when that's undone" {
  (earlier, later) = (
    "El presupuesto de enero es por el sitio y un año de alojamiento.",
    "La propuesta de marzo es por la tienda y seis meses de soporte.",
  )
  (layout, corner, select) = each(
    ("Te mantengo tu precio.\n\n^", "ctrl+end", "shift+arrowleft"),
    ("^\n\nTe mantengo tu precio.", "ctrl+home", "shift+arrowright"),
  )
  tab = open_pasted(layout.replace("^", earlier), usted_client)
  set_gender(tab, "a woman")
  tab.click("La")
  tab.click("Le: to or for the reader")
  answered = layout.replace("Te mantengo tu", "Le mantengo su").replace("\n\n", " ")

  tab.press_in("Draft", corner)
  for _ in earlier.chars { tab.press(select) }

  tab.paste("Draft", later)
  expect letter(tab) == answered.replace("^", later)
  tab.press("ctrl+z")
  expect letter(tab) == answered.replace("^", earlier)
}

test "an answer stays with its own sentence when an identical one comes or goes before it" {
  tab = open_pasted("Sí. Puede venir.", tu_client)
  tab.click("Puedes: poder, present")
  tab.press_in("Draft", "ctrl+home")
  tab.paste("Draft", "Sí. Puede venir. ")
  expect letter(tab) == "Sí. Puede venir. Sí. Puedes venir."
  tab.click("Puede: leave as typed")
  tab.press_in("Draft", "ctrl+home")
  for _ in "Sí. Puede venir. ".chars { tab.press("shift+arrowright") }

  tab.press("backspace")
  expect letter(tab) == "Sí. Puedes venir."
}
