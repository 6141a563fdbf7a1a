import widgets/toasts
import ./screen
import ./views/board { Board }
import ./views/masthead { Masthead }
import ./views/promise_form { PromiseForm }

view Page() {
  <div class="app">
    <Masthead/>
    <main><Board/></main>
    if screen.form is some(form) { <OpenForm form={form}/> }
    <toasts.ToastList/>
  </div>
}

view OpenForm(form: screen.Form) {
  match form {
    :promise(customer) => <PromiseForm customer={customer}/>
  }
}
