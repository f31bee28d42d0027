import test_tabs { css }
import ../helpers { open_with }
import ../rules/helpers as rules { clause, say }

with test_tabs

test "the wordiest punctuation comes first, and goes once it's silenced" {
  tab = open_with("a.b.c => d.e;\nf(g(", [clause(";", :silence), clause("=>", say("to"))])
  tab.click("Wordiest")
  cells = css("tbody tr > :nth-child(-n+3)")
  expect tab.texts(cells).join(", ") == "left paren, 2, 4, dot, 3, 3, equals greater than, 1, 1"
  tab.press_in("New clause for dot", "enter")
  tab.type("What to do", "Silence")
  tab.click("Save clause")
  expect tab.texts(cells).join(", ") == "left paren, 2, 4, equals greater than, 1, 1"
  expect tab.count(css("[role=tabpanel]:focus-within")) == 1
}

test "indentation, capitals and spaces each have a row" {
  tab = open_with("if a:\n    userId  = MAX\nb", [])
  tab.click("Wordiest")
  expect tab.texts(css("tbody tr > :nth-child(-n+3)")).join(", ")
    == "indentation, 2, 4, capitals, 2, 3, spaces, 1, 2, colon, 1, 1, equals, 1, 1"
}
