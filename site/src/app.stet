import widgets/dialog
import widgets/shortcuts
import widgets/tabs
import widgets/toasts
import ./desk
import ./screen
import ./views/account { Account }
import ./views/board { Board }
import ./views/credits { Credits }
import ./views/invoice_form { AmendForm, DisputeForm }
import ./views/invoices { Invoices }
import ./views/masthead { Masthead }
import ./views/match_form { CreditForm, MatchForm, OnAccountForm }
import ./views/paste_form { PasteForm }
import ./views/promise_form { PromiseForm }
import ./views/receipts { Receipts }
import ./views/settings { Settings }
import ./views/to_match { ToMatch }
import ./views/welcome { Notices, Welcome }
import ./views/write_offs { WriteOffForm }

type Shortcut = undo | redo

view Page() {
  live commands = [
    shortcuts.Command { id: Shortcut.undo, label: "Undo", keys: "mod+z" },
    shortcuts.Command { id: Shortcut.redo, label: "Redo", keys: "mod+shift+z" },
  ]
  var listener = shortcuts.Listener()

  fn press(key: KeyEvent) {
    shortcut = @listener.press(key, @commands) else return
    match shortcut {
      :undo => desk.step_back()
      :redo => desk.step_forward()
    }
  }

  <div class="app" on.keydown={press(event)}>
    <Masthead/>
    <Notices/>
    <tabs.Panel id="screens" class="panel">
      <main>
        match screen.current_tab {
          :board => if desk.is_blank { <Welcome/> } else { <Board/> }
          :to_match => <ToMatch/>
          :invoices => <Invoices/>
          :receipts => <Receipts/>
          :credits => <Credits/>
        }
      </main>
    </tabs.Panel>
    if screen.account is some(customer) { <Account key={customer} customer={customer}/> }
    if screen.form is some(form) { <OpenForm form={form}/> }
    <dialog.ConfirmDialog/>
    <toasts.ToastList/>
  </div>
}

view OpenForm(form: screen.Form) {
  match form {
    :paste(kind) => <PasteForm key={kind} first_kind={kind}/>
    :settings(letterhead) => <Settings first_letterhead={letterhead}/>
    :matching(waiting) => <MatchForm waiting={waiting}/>
    :on_account(id, receipt) => <OnAccountForm key={id} id={id} receipt={receipt}/>
    :credit(credit) => <CreditForm key={credit.id} credit={credit}/>
    :dispute(invoice) => <DisputeForm invoice={invoice}/>
    :amend(invoice) => <AmendForm key={invoice.id} invoice={invoice}/>
    :write_off(invoice) => <WriteOffForm key={invoice.id} invoice={invoice}/>
    :promise(customer) => <PromiseForm customer={customer}/>
  }
}
