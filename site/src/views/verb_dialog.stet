// Adds a verb or gives it another model, and shows its forms before it's saved.
import extra/data_table { column }
import widgets/dialog
import widgets/toasts
import ../added_verbs { tidied }
import ../editor
import ../grammar/conjugation { Verb }
import ../grammar/models { Model }
import ../verb_book
import ../verb_rows { preview_rows }

// What the form starts with.
data Opening { infinitive: Text, model: Model = :regular, is_new: Bool }

var opening: Opening? = none

pub fn offer_to_add(guess: Str) { @opening = Opening { infinitive: guess, is_new: true } }

pub fn offer_to_remodel(infinitive: Str, model: Model) {
  @opening = Opening { infinitive, model, is_new: false }
}

fn close() { @opening = none }

pub view VerbDialog() {
  if @opening is some(start) {
    <dialog.Dialog aria-labelledby="verb-title" style.width="34rem" on.close={close()}>
      <VerbForm start={start}/>
    </dialog.Dialog>
  }
}

view VerbForm(start: Opening) {
  var typed = start.infinitive
  var picked = start.model
  var was_refused = false

  live infinitive = tidied(@typed)
  live models = Model.all.filter(model => model.fits(@infinitive))

  // The model that was picked may not fit what has been typed since.
  live model = if @models.has(@picked) { @picked } else { Model.regular }

  // Another tab may have removed the verb, and then saving adds it again.
  live is_new = start.is_new or not verb_book.added.models.has(@infinitive)
  live refusal = if @is_new { verb_book.added.refusal(@infinitive, @model) } else { none }

  fn save() {
    if @is_new {
      @was_refused = verb_book.add(@infinitive, @model) is not none
      if @was_refused { return }
      toasts.show("Added {@infinitive}.", kind: :success)
    } else {
      editor.remodel_verb(@infinitive, @model)
    }

    close()
  }

  <form on.submit={save()}>
    <h2 id="verb-title">
      if start.is_new { "Add a verb" } else { "Choose another model" }
    </h2>
    <div class="fields">
      <label>
        "Infinitive"
        <input
          lang="es"
          placeholder="seleccionar"
          autocomplete="off"
          autocapitalize="none"
          spellcheck="false"
          disabled={not start.is_new}
          aria-describedby="verb-advice"
          aria-invalid={@was_refused}
          value={@typed}
          on.input={(@typed, @was_refused) = (value, false)}
        />
      </label>
      <label>
        "Model"
        <select value={@model} on.change={@picked = value}>
          for choice in @models { <option value={choice.name}>{choice.label()}</option> }
        </select>
      </label>
    </div>
    <p id="verb-advice" role="status" class={if @was_refused { "alert danger" } else { "muted" }}>
      {@refusal?.reason() else "Check these forms. If one is wrong, try another model."}
    </p>
    if @refusal is none and @model.verb(@infinitive) is some(verb) { <Preview verb={verb}/> }
    <footer>
      <button type="button" on.click={close()}>"Cancel"</button>
      <button class="primary">"Save"</button>
    </footer>
  </form>
}

view Preview(verb: Verb) {
  live rows = preview_rows(verb)
  live columns = [
    column("tense", "Tense", sortable: false, cell_class: "muted"),
    column("vos", "vos", sortable: false, cell_class: "spanish said-to-vos"),
    column("tu", "tú", sortable: false, cell_class: "spanish said-to-tu"),
    column("usted", "usted", sortable: false, cell_class: "spanish said-to-usted"),
  ]
  live table = data_table.table(@rows, row => row.tense, @columns)

  <div class="conjugations">
    <data_table.Table table={@table} label="Its forms"/>
  </div>
}
