# Spoken Code Rule Editor

A page for a developer who wants her screen reader to say less without hiding anything. Paste some
code, and build clauses that rename, shorten or silence its symbols, names, capitals and indentation.
The page gives the words that would be spoken, counts the words saved, and lists the lines that differ
in writing but would sound the same, with the clauses responsible. It has no server, and saves your
code and clauses in the browser.

It's written in Stet, whose pages are experimental. To run it, with Node 22.15 or later:

    stet run --watch    # serves it at http://127.0.0.1:8080
    stet prove          # proves the claims
    stet test           # runs the tests, which need Chromium

## Using it

Some of the starter clauses go too far on purpose, so there's something to find. F1 lists the keys,
and Ctrl+K finds a command. On a Mac, the Option shortcuts don't work inside a text field.

- **New clause** (Alt+N) can depend on neighbors, indentation and quotes. It says what it would save,
  and which lines would start to sound alike, before you save it.
- **Reading** (Alt+R) has each line's words. Up and Down move by line, and Left and Right by piece.
  Enter opens a clause for that piece, and Space plays the line in the browser's voice.
- **Sound-alikes** (Alt+A) says how the lines differ and which clauses hide it. "Tell lines apart"
  tries some exceptions, and offers the cheapest that work, each with its cost in words.
- **Wordiest** (Alt+W) shows which punctuation still takes the most words.
- **Report** (Alt+P) has the totals, sound-alikes, clauses and reading as plain text.

Clauses can be turned off, reordered, undone, exported and imported. The export is this page's own
JSON, and doesn't configure a screen reader.

## The rules that it keeps

1. Any two distinct lines of the sample with the same wording are reported.
2. A symbol that no clause covers is always spoken.
3. Everything can be built and reviewed by keyboard, and every result is given as text.

The brief leaves these open, so they were decided here.

- A symbol is any character but a letter, a digit, a space or a tab. Invisible characters count, and
  one that has no name is spoken by its code, as in "symbol 2603".
- One space between two things is only a pause, unless it's next to a symbol inside quotes. So
  `a - b` and `a -b` are reported, with no clause responsible. Other blanks are spoken.
- Names are split into words, so `userId` is "user cap id". A clause matches whole words, by case.
- Of the clauses that match at one place, the one that covers more wins, and then the later one.
- A blank line has no words, so a line that's silenced altogether sounds like it.
- "The line above" skips blank lines, and a tab stop is four columns.
- Words saved are counted against this page's reading with no clauses.
- Lines are also reported if they differ only by some English homophones ("for" and "4"), or in where
  their words break ("file name" and "filename"). That's a rough guess at what a voice does.
- Quotes are found without knowing the language. Marks pair up within a line, or across lines for
  backticks and triple quotes. Comments and regular expressions aren't recognized.
- Browser tabs share the clauses. Each has its own code, and the last that was changed is kept.

## What's proved

These hold for all code and all clauses, whenever the reading finishes. The claims are in
site/src/rules/.

- Every pasted line is read. Two that differ in writing and have the same words are always in one set
  of sound-alikes (lines, review, clashes).
- Each set has at least two different lines, which all sound the same by the page's own measure. That
  measure, with its homophones, is only tested (clashes).
- A symbol that no clause matches is spoken by its full name, which has at least one word. Which
  characters are symbols, what they're called and where a clause matches are only tested (reading).
- Nothing that has words loses them all, except by a Silence clause that's turned on (reading).
- The check that each suggested repair goes through passes no repair that would give two distinct
  lines the same words, unless they already sound alike. That a repair mends its own pair, and its
  cost, are only tested (repairs).

## What's only tested

Which clauses are responsible, the word counts, finding quotes, saving, and all that the page draws
and does, including its keys and focus. Sound-alikes are also compared with a search of every pair, on
generated code and clauses.

The page has been tried in Chromium, but **not with a real screen reader**. Playing aloud is tested
with a fake voice.

## The code

site/src/rules/ has plain functions. Code becomes `lines` of `tokens`, then a `reading`, then
`clashes`, which `findings` explains and `repairs` mends. workspace.stet holds the clauses and their
history, and site/src/views/ draws them.

It uses Stet's look, dialogs, toasts, tabs, menus, shortcuts, list keys, sortable list, data table, code
field, file button and undo. These parts were left out:

- **diff_view** compares two versions of a file. A set of sound-alikes may have many lines, which are
  lined up by their sound, and their difference has to be a sentence.
- **panes** would add a Tab stop that does nothing for a listener, and the columns have to stack when
  the page is zoomed.
- **combobox** isn't needed, since each choice has at most eight options, for which a select does.
- **tooltips** would repeat the hints, which are written out beside their controls.
