import test_tabs { css, open_tab }

test "a verb can be found, and shown in any tense or with pronouns attached" with test_tabs {
  tab = open_tab("/")
  tab.type("Find a verb", "show")
  expect tab.texts(css("td.spanish")) == ["mostrar", "mostrame", "muéstrame", "muéstreme"]
  tab.type("Attach", "te or se")
  expect tab.texts(css("td.spanish")) == ["mostrar", "mostrate", "muéstrate", "muéstrese"]
  tab.type("Tense", "present")
  expect tab.texts(css("td.spanish")) == ["mostrar", "mostrás", "muestras", "muestra"]
  tab.type("Tense", "command")
  tab.type("Find a verb", "be able")
  expect tab.texts(css("td.spanish")) == ["poder", "—", "—", "—"]
}
