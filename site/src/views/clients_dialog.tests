import test_tabs { css }
import ../helpers { letter, open_with, tu_client, usted_client }

with test_tabs

test "a new client is chosen, and kept after a reload" {
  tab = open_with("Fíjate", usted_client)
  tab.click("Edit clients")
  tab.click("Add a client")
  expect tab.is_focused("Name of client 4")
  tab.type("Name of client 4", "Radio Sur")
  tab.type("Address of client 4", "vos")
  tab.click("Done")
  tab.reload()
  expect tab.texts(css("#letter-title")) == ["For Radio Sur, in vos"]
  expect letter(tab) == "Fijate"
}

test "a client that's left without a name can still be chosen" {
  tab = open_with("Fíjate", tu_client)
  tab.click("Edit clients")
  tab.click("Add a client")
  tab.press("escape")
  tab.click("Unnamed client, usted")
  expect letter(tab) == "Fíjese"
}

test "removing a client keeps the choice if it can, and the last one stays" {
  tab = open_with("Fijate", tu_client)
  tab.click("Edit clients")
  tab.double_click("Remove La cooperativa")
  expect tab.texts(css(".client b")) == ["Tienda Nopal", "Banco del Litoral"]
  expect letter(tab) == "Fíjate"
  tab.click("Remove Tienda Nopal")
  expect letter(tab) == "Fíjese"
  expect tab.is_disabled("Remove Banco del Litoral")
}

test "a saved list that's been damaged gives way to the first one" {
  tab = open_with("Fijate", usted_client)
  tab.store(:local, "clients", `{"all":[],"chosen_index":3}`)
  tab.reload()
  expect tab.count(css(".client")) == 3 and letter(tab) == "Fíjate"
}
