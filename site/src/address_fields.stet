// The three kinds of field for an email address. src/addresses.stet says which an account may have.
import ./layout { Field }

// For a new account's address, which the server judges. With `type="email"`, a browser would refuse
// some in its own words, and respell the domain of others.
pub view NewAddressField(label: Str, ...input) {
  <Field
    label={label}
    name="email"
    inputmode="email"
    autocapitalize="none"
    spellcheck="false"
    data-never-store=""
    required
    ...
  />
}

// For an account that exists. An older one's address may have an accent, which a browser would
// refuse, so give the form `novalidate={@has_accent}`. Any other address is still checked.
pub view AccountAddressField(edit has_accent: Bool, ...input) {
  <Field
    label="Email"
    name="email"
    type="email"
    required
    on.input={@has_accent = not value.is_ascii()}
    ...
  />
}

// For a line on a register. That's read as an `Email`, which the page judges by itself, so the
// server has no words to add. No accent has to get past the browser, since no register takes one.
pub view HolderAddressField(...input) {
  <Field
    label="Email address"
    hint="If they have no account, we email them an invitation."
    name="email"
    type="email"
    required
    autocomplete="off"
    ...
  />
}
