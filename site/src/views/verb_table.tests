import test_tabs { css, open_tab }
import ../helpers { add_verb, letter, open_with, tu_client, usted_client }

with test_tabs

test "a verb can be found, and shown in any tense or with pronouns attached" {
  tab = open_tab("/")
  tab.type("Find a verb", "show")
  expect tab.texts(css("td.spanish")) == ["mostrar", "mostrame", "muéstrame", "muéstreme"]
  tab.type("Attach", "te or se")
  expect tab.texts(css("td.spanish")) == ["mostrar", "mostrate", "muéstrate", "muéstrese"]
  tab.type("Tense", "present")
  expect tab.texts(css("td.spanish")) == ["mostrar", "mostrás", "muestras", "muestra"]
  tab.type("Tense", "command")
  tab.type("Find a verb", "be able")
  expect tab.texts(css("td.spanish")) == ["poder", "—", "—", "—"]
}

test "a command is shown bare, or with one pronoun or two" {
  tab = open_tab("/")
  tab.type("Find a verb", "say")
  tab.type("Attach", "nothing")
  expect tab.texts(css("td.spanish")) == ["decir", "decí", "di", "diga"]
  tab.type("Attach", "nos")
  expect tab.texts(css("td.spanish")) == ["decir", "decinos", "dinos", "díganos"]
  tab.type("Attach", "me + lo")
  expect tab.texts(css("td.spanish")) == ["decir", "decímelo", "dímelo", "dígamelo"]
}

test "added verbs come first with their models, and only they can be changed" {
  tab = open_with("Forzá y tocá.", usted_client)
  add_verb(tab, "tocar")
  add_verb(tab, "forzar")
  expect letter(tab) == "Force y toque."
  tab.click("Change the model of forzar")
  expect tab.value("Model") == "regular" and tab.is_disabled("Infinitive")
  tab.type("Model", "like contar")
  tab.click("Save")
  tab.reload()
  expect letter(tab) == "Fuerce y toque."
  expect tab.texts(css("td.spanish"))[..4] == ["forzar", "forzame", "fuérzame", "fuérceme"]
  expect tab.texts(css("td.muted"))[..3] == ["added, like contar", "added, regular", "open"]
  expect tab.count(css("td button")) == 4
  tab.double_click("Remove forzar")
  expect letter(tab) == "Forzá y toque."
  expect tab.texts(css("#verbs-title")) == ["The 158 verbs it knows"]
}

test "a word that two verbs share waits only while both are known" {
  tab = open_with("¿Podés venir?", usted_client)
  for _ in 0..2 {
    expect letter(tab) == "¿Puede venir?"
    add_verb(tab, "podar")
    expect tab.texts(css(".question")) == ["Podés"]
    expect tab.texts(css(".choice b")) == ["Puede", "Pode", "Podés"]

    // This lapses for good, so the second round asks again.
    tab.click("Pode: podar, subjunctive")
    expect letter(tab) == "¿Pode venir?"
    tab.click("Remove podar")
  }

  expect letter(tab) == "¿Puede venir?"
}

test "answers about other words outlast adding and removing verbs" {
  tab = open_with("Si pagas, seleccioná uno y tocalo.", usted_client)
  tab.click("paga: pagar, present")
  add_verb(tab, "seleccionar")
  add_verb(tab, "tocar")
  expect tab.texts(css(".question")) == ["tocalo"]
  tab.click("tóquelo: tocar, command with “lo”")
  expect letter(tab) == "Si paga, seleccione uno y tóquelo."
  tab.click("Remove seleccionar")
  expect letter(tab) == "Si paga, seleccioná uno y tóquelo."
  tab.click("Remove tocar")
  expect letter(tab) == "Si paga, seleccioná uno y tocalo."
  expect tab.texts(css(".done")) == ["1 word converted, and 1 word to check by hand."]
}

test "an answer lapses when its verb is given a model that it doesn't fit" {
  tab = open_with("Forzalo.", usted_client)
  add_verb(tab, "forzar")
  tab.click("Fórcelo: forzar, command with “lo”")
  tab.click("Change the model of forzar")
  tab.type("Model", "like contar")
  tab.click("Save")
  expect letter(tab) == "Forzalo." and tab.texts(css(".choice b")) == ["Fuércelo", "Forzalo"]
}

test "the answer for a se lapses with its verb's" {
  tab = open_with("No se equivoque.", tu_client)
  add_verb(tab, "equivocar")
  tab.click("te equivoques: equivocar, subjunctive")
  expect letter(tab) == "No te equivoques."
  tab.click("Remove equivocar")
  expect letter(tab) == "No se equivoque."
}

test "the card goes back to the open questions when its word's verb is removed" {
  tab = open_with("Tocá si pagas.", usted_client)
  add_verb(tab, "tocar")
  tab.click("Toque")
  tab.click("Remove tocar")
  expect tab.texts(css(".snippet b")) == ["pagas"]
}

test "the longest verb fits a phone, and its buttons don't overlap" {
  longest = "{"des".repeat(8)}forzar"
  tab = open_with("{"des".repeat(8)}forzá", usted_client)
  tab.resize(360, 740)
  expect not tab.overflows_horizontally(css("html"))
  tab.click("Add “{longest}”")
  dialog = tab.bounding_box(css("dialog"))
  expect dialog.x >= 0.0 and dialog.x + dialog.width <= 360.0
  expect not tab.overflows_horizontally(css("dialog"))
  tab.click("Save")
  expect not tab.overflows_horizontally(css("html"))
  change = tab.bounding_box("Change the model of {longest}")
  remove = tab.bounding_box("Remove {longest}")
  expect change.x + change.width <= remove.x and remove.x + remove.width <= 360.0
}

test "a draft and clients from before verbs could be added still load" {
  tab = open_tab("/")
  tab.store(
    :local,
    "draft",
    `{"text":"Si pagas, tocá.","answers":[[3,{"reader":{"vos":"pagás","tu":"pagas","usted":"paga"}}]]}`,
  )
  tab.store(:local, "clients", `{"all":[{"name":"Radio Sur","address":"usted"}],"chosen_index":0}`)
  tab.reload()
  expect letter(tab) == "Si paga, tocá."
  add_verb(tab, "tocar")
  expect letter(tab) == "Si paga, toque."
  expect tab.texts(css("#letter-title")) == ["For Radio Sur, in usted"]
}

test "adding a verb and removing it leaves the letter, its marks and its answers as they were" {
  tab = open_with(
    "Si podes, te toco. Podés ver tu podas, y tocá para que te podás ir.",
    usted_client,
  )
  tab.click("puede: poder, present")
  tab.click("se: done to oneself")
  (text, marks) = (letter(tab), tab.texts(css(".letter span")))
  (questions, draft) = (tab.texts(css(".question")), tab.stored(:local, "draft"))
  for infinitive in ["podar", "tocar", "parar"] {
    add_verb(tab, infinitive)
    expect letter(tab).starts_with("Si puede, se toco.")
    expect tab.texts(css(".letter span")) != marks
    tab.click("Remove {infinitive}")
    expect letter(tab) == text and tab.texts(css(".letter span")) == marks
    expect tab.texts(css(".question")) == questions and tab.stored(:local, "draft") == draft
  }
}
