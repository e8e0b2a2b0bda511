// Every verb that the page knows, conjugated in all three ways.
import icons { Icon }
import extra/data_table { column }
import ../grammar/conjugation { Tense }
import ../verb_book
import ../verb_rows { Attached, verb_rows }
import ./verb_dialog { offer_to_add }

pub view VerbTable() {
  var tense = Tense.command
  var attached = Attached.me

  live rows = verb_rows(verb_book.added, @tense, @attached)
  live columns = [
    column("infinitive", "Verb", sortable: false, cell_class: "spanish"),
    column("english", "Meaning", sortable: false, cell_class: "muted"),
    column("vos", "vos", sortable: false, cell_class: "spanish said-to-vos"),
    column("tu", "tú", sortable: false, cell_class: "spanish said-to-tu"),
    column("usted", "usted", sortable: false, cell_class: "spanish said-to-usted"),
  ]
  live table = data_table.table(@rows, row => row.infinitive, @columns, is_paged: false)

  <section class="sheet" aria-labelledby="verbs-title">
    <header>
      <h2 id="verbs-title">"The {@rows.size} verbs it knows"</h2>
      <button on.click={offer_to_add("")}><Icon name={icons.plus}/>"Add a verb"</button>
    </header>
    <div class="controls">
      <data_table.Search table={@table} label="Find a verb"/>
      <label>
        "Tense"
        <select value={edit @tense}>
          for choice in Tense.all { <option value={choice.name}>{choice.label}</option> }
        </select>
      </label>
      if @tense == :command {
        <label>
          "Attach"
          <select value={edit @attached}>
            for choice in Attached.all { <option value={choice.name}>{choice.label}</option> }
          </select>
        </label>
      }
    </div>
    <div class="rows conjugations">
      <data_table.Table table={@table} label="Verbs" style.max-height="26rem"/>
    </div>
  </section>
}
