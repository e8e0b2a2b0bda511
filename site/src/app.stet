import widgets/dialog
import widgets/toasts
import ./views/client_bar { ClientBar }
import ./views/draft_sheet { DraftSheet }
import ./views/letter_sheet { LetterSheet }
import ./views/verb_dialog { VerbDialog }
import ./views/verb_table { VerbTable }

view Page() {
  <main class="page">
    <header class="masthead">
      <h1>
        <span data-address="vos">"Vos"</span>
        ", "
        <span data-address="tu">"Tú"</span>
        " or "
        <span data-address="usted">"Usted"</span>
      </h1>
      <p>"Write in Spanish the way you talk. Send it the way your client expects."</p>
    </header>
    <div class="sheets">
      <ClientBar/>
      <DraftSheet/>
      <LetterSheet/>
    </div>
    <VerbTable/>
    <VerbDialog/>
    <dialog.ConfirmDialog/>
    <toasts.ToastList/>
  </main>
}
