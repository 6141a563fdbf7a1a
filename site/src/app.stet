import widgets/dialog
import widgets/tabs
import widgets/toasts
import ./desk
import ./screen
import ./views/account { Account }
import ./views/board { Board }
import ./views/invoice_form { AmendForm, DisputeForm }
import ./views/invoices { Invoices }
import ./views/masthead { Masthead }
import ./views/match_form { MatchForm }
import ./views/paste_form { PasteForm }
import ./views/promise_form { PromiseForm }
import ./views/receipts { Receipts }
import ./views/settings { Settings }
import ./views/to_match { ToMatch }
import ./views/welcome { Notices, Welcome }

view Page() {
  <div class="app">
    <Masthead/>
    <Notices/>
    <tabs.Panel id="screens" class="panel">
      <main>
        match screen.current_tab {
          :board => if desk.books.ledger.invoices.is_empty() { <Welcome/> } else { <Board/> }
          :to_match => <ToMatch/>
          :invoices => <Invoices/>
          :receipts => <Receipts/>
        }
      </main>
    </tabs.Panel>
    if screen.account is some(customer) { <Account key={customer} customer={customer}/> }
    if screen.form is some(form) { <OpenForm form={form}/> }
    <dialog.ConfirmDialog/>
    <toasts.ToastList/>
  </div>
}

view OpenForm(form: screen.Form) {
  match form {
    :paste(kind) => <PasteForm key={kind} first_kind={kind}/>
    :settings => <Settings/>
    :matching(waiting) => <MatchForm waiting={waiting}/>
    :dispute(invoice) => <DisputeForm invoice={invoice}/>
    :amend(invoice) => <AmendForm key={invoice.id} invoice={invoice}/>
    :promise(customer) => <PromiseForm customer={customer}/>
  }
}
