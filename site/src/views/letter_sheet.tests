import test_tabs { css }
import ../helpers { letter, open_with, tu_client, usted_client, vos_client }

with test_tabs

test "choosing a client converts the message, and leaves the draft alone" {
  tab = open_with("Si podés, avisame cuando quieras.", tu_client)
  expect letter(tab) == "Si puedes, avísame cuando quieras."
  expect tab.texts(css(".changed")) == ["puedes", "avísame"]
  expect tab.texts(css(".kept")) == ["quieras"]
  tab.click(usted_client)
  expect letter(tab) == "Si puede, avíseme cuando quiera."
  expect tab.texts(css("#letter-title")) == ["For Banco del Litoral, in usted"]
  expect tab.texts(css(".client[aria-pressed=true] b")) == ["Banco del Litoral"]
  tab.click(vos_client)
  expect letter(tab) == "Si podés, avisame cuando quieras."
  expect tab.value("Draft") == "Si podés, avisame cuando quieras."
}

test "what's left alone is marked by why" {
  tab = open_with("Deployá «podés» y `vos` con las pruebas si pagas.", usted_client)
  expect letter(tab) == "Deployá «podés» y `vos` con las pruebas si pagas."
  expect tab.texts(css(".letter .verbatim")) == ["«podés»", "`vos`"]
  expect tab.texts(css(".unlisted")) == ["Deployá"]
  expect tab.texts(css(".faint")) == ["pruebas"]
  expect tab.texts(css(".question")) == ["pagas"]
}

test "Copy takes the converted message with its spacing, and warns of open questions" {
  tab = open_with("Hola:\n\n  Avisame  ya.\n", usted_client)
  tab.click("Copy")
  expect tab.copied() == "Hola:\n\n  Avíseme  ya.\n"
  expect tab.is_visible("Copied.")
  tab.type("Draft", "Te llamo")
  tab.click("Copy")
  expect tab.copied() == "Te llamo"
  expect tab.is_visible("Copied, with 1 uncertain word still as typed.")
}

test "an empty draft has nothing to copy" {
  tab = open_with(" ", vos_client)
  expect tab.is_disabled("Copy")
  expect tab.is_visible("Write or paste a draft, and it appears here in vos.")
}
