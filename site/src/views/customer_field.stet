import text_search
import widgets/combobox
import ../desk
import ../rules/invoice { CustomerId }
import ../rules/spacing { tidy }

// Where a new name is allowed, Enter keeps what's typed, so "Oak" isn't taken for "Oak Joinery".
pub view CustomerField(
  name: Str,
  choices: [CustomerId],
  allows_new: Bool = false,
  on.choose: Text,
) {
  live names = choices.map(it => desk.books.ledger.name_of(it)).sorted()
  live typed = tidy(name)
  live fitting = @names.filter(it => text_search.contains(tidy(it), @typed))

  <label>
    "Customer"
    <combobox.Combobox
      aria-label="Customer"
      text={name}
      options={@fitting[..min(@fitting.size, 50)]}
      mode={if allows_new { :suggest } else { :auto_highlight }}
      on.input={on.choose(value)}
      on.pick={on.choose(value)}
    >
      view row(option) { {option} }
    </combobox.Combobox>
  </label>
}
