// Refuses a name that looks blank. The names' types can't, since saved rows and the edits that mend
// them may still have one.
import calls
import ../share/inputs

pub fn refuse(name: Str, field: Str) {
  if inputs.looks_blank(name) { fail calls.invalid("This can't be blank.", field: field) }
}
