// Every verb that the page knows, conjugated in all three ways.
import icons { Icon }
import extra/data_table { actions_column, column }
import ../editor
import ../grammar/conjugation { Tense }
import ../verb_book
import ../verb_rows { Attached, verb_rows }
import ./verb_dialog { offer_to_add, offer_to_remodel }
import ./verb_sharing { VerbSharing }

pub view VerbTable() {
  var tense = Tense.command
  var attached = Attached.me

  live rows = verb_rows(verb_book.added, @tense, @attached)
  live columns = [
    column("infinitive", "Verb", sortable: false, cell_class: "spanish"),
    column("english", "Meaning", sortable: false, cell_class: "muted"),
    column("vos", "vos", sortable: false, cell_class: "spanish said-to-vos"),
    column("tu", "tú", sortable: false, cell_class: "spanish said-to-tu"),
    column("usted", "usted", sortable: false, cell_class: "spanish said-to-usted"),
    actions_column("Change", width: 96),
  ].filter(it => not (it.is_actions and verb_book.added.models.is_empty()))
  live table = data_table.table(@rows, row => row.infinitive, @columns, is_paged: false)

  <section class="sheet" aria-labelledby="verbs-title">
    <header>
      <h2 id="verbs-title">"The {@rows.size} verbs it knows"</h2>
      <button on.click={offer_to_add("")}><Icon name={icons.plus}/>"Add a verb"</button>
    </header>
    <div class="controls">
      <data_table.Search table={@table} label="Find a verb"/>
      <label>
        "Tense"
        <select value={edit @tense}>
          for choice in Tense.all { <option value={choice.name}>{choice.label}</option> }
        </select>
      </label>
      if @tense == :command {
        <label>
          "Attach"
          <select value={edit @attached}>
            for choice in Attached.all { <option value={choice.name}>{choice.label}</option> }
          </select>
        </label>
      }
      <VerbSharing/>
    </div>
    <div class="rows conjugations" tabindex="-1">
      <data_table.Table table={@table} label="Verbs" style.max-height="26rem">
        view cell(row, field) {
          if field == "actions" {
            <Actions infinitive={row.infinitive}/>
          } else {
            "{@table.cell_text(row, field)}"
          }
        }
      </data_table.Table>
    </div>
  </section>
}

// A built-in verb has none.
view Actions(infinitive: Str) {
  model = verb_book.added.models.get(infinitive) else return

  <div class="actions">
    <button
      class="ghost icon small"
      aria-label="Change the model of {infinitive}"
      title="Change its model"
      on.click={offer_to_remodel(infinitive, model)}
    >
      <Icon name={icons.pencil}/>
    </button>
    <button
      class="ghost icon small"
      aria-label="Remove {infinitive}"
      title="Remove"
      // The next row moves up under the pointer, and a double click mustn't remove that too.
      on.click={if event.click_count <= 1 { editor.remove_verb(infinitive) }}
    >
      <Icon name={icons.trash_2}/>
    </button>
  </div>
}
