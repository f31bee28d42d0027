import test_tabs
import ./helpers { import_file, open_with, sentences, spoken }

with test_tabs

// This is how clauses were written before there was one for long strings.
const old_clauses = `[{"id":1,"target":{"written":["the"]},"effect":{"rename":["a"]},`
  + `"previous":"anything","next":"name","depth":"any_depth","quoting":"inside","is_on":true},`
  + `{"id":2,"target":"capitals","effect":"silence"},{"id":3,"target":"spaces","effect":"shorten"},`
  + `{"id":4,"target":"indentation","effect":"in_full"}]`

test "clauses that were saved or exported earlier still load, and read a long string in full" {
  tab = open_with("  'Could not open the  file'", [])
  if each(true, false) {
    tab.store(:local, "clauses", "\{\"clauses\":{old_clauses}}")
    tab.reload()
  } else {
    import_file(tab, old_clauses)
  }

  expect sentences(tab).size == 4
  expect spoken(tab) == ["Line 1: 2 spaces single quote could not open a space file single quote."]
}
