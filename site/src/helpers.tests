import test_tabs { BrowserTab, css, open_tab }

pub const vos_client = "La cooperativa, vos"
pub const tu_client = "Tienda Nopal, tú"
pub const usted_client = "Banco del Litoral, usted"

pub fn open_with(draft: Str, client: Str) -> BrowserTab {
  tab = open_tab("/")
  tab.type("Draft", draft)
  tab.click(client)
  tab
}

pub fn letter(tab: BrowserTab) -> Text { tab.texts(css(".letter")).join("") }
