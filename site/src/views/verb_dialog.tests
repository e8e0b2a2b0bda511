import test_tabs { css, open_tab }
import ../helpers { add_verb, letter, open_with, ticks, tu_client, usted_client, vos_client }

with test_tabs

test "added verbs convert the open draft at once, for every client and after a reload" {
  tab = open_with("Seleccioná el archivo y tocá el botón. Si te equivocás, avisame.", usted_client)
  expect tab.texts(css(".unlisted")) == ["Seleccioná", "tocá", "equivocás"]
  for typed in ["seleccionar", "tocar", " Equivocarse "] { add_verb(tab, typed) }
  for _ in 0..2 {
    expect letter(tab) == "Seleccione el archivo y toque el botón. Si se equivoca, avíseme."
    expect ticks(tab) == (true, true)
    expect tab.texts(css("#verbs-title")) == ["The 160 verbs it knows"]
    tab.reload()
  }

  tab.click(tu_client)
  expect letter(tab) == "Selecciona el archivo y toca el botón. Si te equivocas, avísame."
}

test "verbs follow their models, with no question" {
  tab = open_with(
    "Forzá la salida, protegé la clave y obtené otra. Convertímelo y averiguá el precio. ¿Ya reprodujiste el error?",
    usted_client,
  )
  add_verb(tab, "forzar", model: "like contar")
  add_verb(tab, "proteger")
  add_verb(tab, "obtener", model: "like tener")
  add_verb(tab, "convertir", model: "like sentir")
  add_verb(tab, "averiguar")
  add_verb(tab, "reproducir", model: "like traducir")
  expect letter(tab)
    == "Fuerce la salida, proteja la clave y obtenga otra. Conviértamelo y averigüe el precio. ¿Ya reprodujo el error?"
  expect ticks(tab).1
  tab.click(tu_client)
  expect letter(tab)
    == "Fuerza la salida, protege la clave y obtén otra. Conviértemelo y averigua el precio. ¿Ya reprodujiste el error?"
  expect ticks(tab).1
}

test "an added verb's words are tinted, and can stray" {
  tab = open_with("Tocá, mirá y tóquelo.", vos_client)
  add_verb(tab, "tocar")
  expect tab.texts(css("mark[data-address=vos]")) == ["Tocá", "mirá"]
  expect tab.texts(css(".strays li")) == ["tóquelo is usted"]
}

test "what might be a noun waits for a click" {
  tab = open_with("Mirá las reservas.", usted_client)
  add_verb(tab, "reservar")
  add_verb(tab, "generar")
  expect letter(tab) == "Mire las reservas." and tab.count(css(".question")) == 0
  expect tab.texts(css(".faint")) == ["reservas"]
  tab.type("Draft", "Reservá y generalo.")
  expect tab.texts(css(".count")) == ["1 to answer"]
  tab.click("genérelo: generar, command with “lo”")
  expect letter(tab) == "Reserve y genérelo."
}

test "a verb that can't be added is refused with the reason" {
  tab = open_tab("/")
  add_verb(tab, "tocar")
  tab.click("Add a verb")
  for (typed, reason) in [
    ("avisar", "That verb is already built in."),
    ("avisarse", "That verb is already built in."),
    ("deploy", "An infinitive ends in -ar, -er or -ir."),
    ("hacer clic", "An infinitive is one word, of Spanish letters only."),
    ("ar", "An infinitive has from 4 to 30 letters."),
    ("tocar", "That verb has already been added."),
  ] {
    tab.type("Infinitive", typed)
    tab.click("Save")
    expect tab.texts(css("dialog .danger")) == [reason] and tab.count(css("dialog td")) == 0
  }

  tab.click("Cancel")
  expect tab.texts(css("#verbs-title")) == ["The 158 verbs it knows"]
}

test "only the models that fit are offered, and the forms are shown before saving" {
  tab = open_tab("/")
  tab.click("Add a verb")
  tab.type("Infinitive", "medir")
  expect tab.texts(css("dialog option")) == ["regular", "like pedir", "like sentir"]
  tab.type("Model", "like pedir")
  expect tab.texts(css("dialog td")) == [
    "present", "medís", "mides", "mide",
    "command", "medí", "mide", "mida",
    "subjunctive", "midas", "midas", "mida",
  ]

  // Pedir no longer fits.
  tab.type("Infinitive", "batir")
  expect tab.value("Model") == "regular"
  tab.click("Save")
  expect tab.texts(css("td.muted"))[0] == "added, regular"
}

test "a damaged line in what's saved loses no other verb, and two tabs keep each other's" {
  first = open_with("Tocá, forzá y pará.", usted_client)
  first.store(:local, "verbs", `"avisar like enviar\n???\ntocar"`)
  second = open_tab("/")
  add_verb(first, "forzar", model: "like contar")
  add_verb(second, "parar")
  expect letter(first) == "Toque, fuerce y pare." and letter(second) == letter(first)
  expect first.texts(css("#verbs-title")) == ["The 160 verbs it knows"]
}

test "each unlisted verb offers to be added, with a guess filled in" {
  tab = open_with("Seleccioná el archivo y tocá el botón. Si te equivocás, avisame.", usted_client)
  expect tab.texts(css(".verdict")) == ["All in vos, apart from 3 words to check by hand."]
  expect tab.texts(css(".offers button")) == ["Add “seleccionar”", "Add “tocar”", "Add “equivocar”"]
  tab.click("Seleccioná")
  expect tab.value("Infinitive") == "seleccionar"
  tab.click("Save")
  tab.click("Add “equivocar”")
  tab.press_in("Infinitive", "enter")
  tab.press_in("tocá", "enter")
  expect tab.value("Infinitive") == "tocar"
  tab.press("escape")
  expect letter(tab) == "Seleccione el archivo y tocá el botón. Si se equivoca, avíseme."
  expect tab.texts(css(".offers button")) == ["Add “tocar”"]
}

test "an answer about te is kept, even if the added verb would have settled it otherwise" {
  tab = open_with("Te reservás una sala.", usted_client)
  tab.click("Le: to or for the reader")
  add_verb(tab, "reservar")
  expect letter(tab) == "Le reserva una sala."
  expect tab.texts(css(".verdict")) == ["All in vos."]
  tab.click("Le")
  expect tab.texts(css(".forms dd")) == ["Te", "Te", "Le"]
  tab.click("Se: done to oneself")
  expect letter(tab) == "Se reserva una sala."
}
