# Spoken Code Rule Editor

A page for a developer who wants her screen reader to say less without hiding anything. Paste some
code, and build clauses that rename, shorten or silence its symbols, names, capitals and indentation.
The page gives the words that would be spoken, counts the words saved, and lists the lines that differ
in writing but would sound the same, with the clauses responsible. It also finds the typing mistakes that
you wouldn't hear. It has no server, and saves your code and clauses in the browser.

It's written in Stet, whose pages are experimental. To run it, with Node 22.15 or later:

    stet run --watch    # serves it at http://127.0.0.1:8080
    stet prove          # proves the claims
    stet test           # runs the tests, which need Chromium

## Using it

Some of the starter clauses go too far on purpose, so there's something to find. F1 lists the keys,
and Ctrl+K finds a command. On a Mac, the Option shortcuts don't work inside a text field.

- **New clause** (Alt+N) can depend on neighbors, indentation and quotes. It says what it would save,
  which lines would start to sound alike, and how many slips it would start to hide, before you save it.
  Choose **Long strings** under "Applies to" to skip all but the first three words of each string.
- **Reading** (Alt+R) has each line's words. Up and Down move by line, and Left and Right by piece.
  Enter opens a clause for that piece, and Space plays the line in the browser's voice.
- **Sound-alikes** (Alt+A) says how the lines differ and which clauses hide it. "Tell lines apart"
  tries some exceptions, and offers the cheapest that work, each with its cost in words.
- **Slips** (Alt+S) has the typing mistakes that your clauses would hide, by kind. Each kind shows one slip
  at a time, with Previous, Next and a field for its number. "Make it heard" offers repairs, each with its
  cost and how many slips of that kind it leaves hidden. Alt+T gives the total.
- **Wordiest** (Alt+W) shows which punctuation still takes the most words.
- **Report** (Alt+P) has the totals, sound-alikes, kinds of slip, clauses and reading as plain text.

Clauses can be turned off, reordered, undone, exported and imported. The export is this page's own
JSON, and doesn't configure a screen reader. Import, Restore starters and Delete all replace the whole
list. If that would delete clauses of your own, they ask first, and say how many. If another tab changes
those before you answer, they ask again.

## The rules that it keeps

1. Any two distinct lines of the sample with the same wording are reported.
2. A symbol that no clause covers is always spoken.
3. Everything can be built and reviewed by keyboard, and every result is given as text.
4. Each set of sound-alikes comes with the clauses responsible, and no others.
5. The words saved are the words of the reading with no clauses, less those that are spoken.
6. With no clauses, or with the starters, a line that isn't blank always says its indentation when that
   differs from the line above. So the last indentation that you've heard is that of the line you're on,
   unless it's empty. Until you've heard any, you're at the margin.
7. A quote mark after an unquoted `//` or `# ` in its line never puts another line inside quotes.
8. Import, Restore starters and Delete all never delete a clause of your own without asking.
9. A slip is listed exactly when making that change in the code would leave its line sounding the same.
10. Looking for slips never changes the code, its word counts or its sound-alikes.
11. A repair makes its slip heard, costs what it says, and makes no more lines sound alike. No repair, for a slip
    or for sound-alikes, brings anything in your code under a Silence clause that isn't under one now.
12. The slips may arrive after the other results, but an old answer is never given as the current one.
13. A clause for long strings never changes a string's first three words, or anything outside quotes. It never
    applies between backticks, single or triple, that open on one line and close on another.
14. Clauses that were saved or exported earlier still load, and read the code by these rules, as new ones do.
15. Once it has caught up, the editor's forecast is for the clauses as they are now.

**A clause is responsible** for a set if it changes how something in one of its lines sounds, and the
set's other lines, repeats included, don't all share that change. To share it, a line has to have the
same change at the same point in the sound, as many times, and at the same place in the order of such
changes. So with `!`, `;` and the parentheses silenced by three clauses:

| Lines | Responsible |
|-|-|
| `!ok;` and `ok;` | The clause for `!`. Both lines lose the same semicolon. |
| `(a+b)*c` and `a+(b*c)` | The one for parentheses, which are at different points. |
| `(!a)` and `!(a)` | Both of those, since the order is the only difference. |
| `a - b;` and `a -b;` | None, as for any lines that would sound alike with no clauses. |

Turning off a responsible clause may not be enough, since another that it overrode can take its place.
That one is then listed.

**A slip** is one of these changes to one line, in quotes and comments too:

1. One symbol is left out. If no name, number or symbol touches it, the blanks after it go too, or if
   there are none, those before it.
2. One symbol is swapped for the other in its pair: `<>`, `+-`, `*/`, `&|`, `=!`, `.,`, `:;`, `'"`, `()`,
   `[]`, `{}`.
3. One word of a name loses all its capitals.
4. A line that isn't blank, and is indented unlike the line above, takes that line's indentation. Above
   the first line is the margin.

Changes that give a line the same text count once. The slipped line is read as if that change alone had
been made in the code, so its neighbors, quotes and indentation are found afresh. The slip is **hidden** if
that line sounds as it did, and its responsible clauses are those for a set of the two.

Each symbol left out is a kind of slip, as is each swap in each direction. Lost capitals are one kind, and
indentation is one. The kind with most hidden slips comes first. Ties go by their first slip's line, then
its column, then the order above.

**A string** is a stretch of one line that's inside quotes, so each line of a docstring is counted afresh.
Its words are the words of its names, and its numbers, and it's **long** if it has more than three. A clause
for long strings applies to the words after the third, each with the capitals and blanks just before it.
Silence skips them, Rename says your words in their place, Shorten says "more", and Speak in full reads them
as if there were no clauses.

- What's between backticks that open on one line and close on another is no string, even on their first and
  last lines, since it's often code. For every other clause, it's still inside quotes.
- Symbols aren't words, so those among the skipped words are still read, by your other clauses or in full.
  Shortened, `"one two three four, five"` has "one two three more comma" between its quote marks.
- The words are taken together. The clause applies once to a string, and Rename and Shorten speak once. Its
  neighbors are what comes before the first of the words, blanks and all, and after the last. Against
  another clause that matches at the first, it counts as covering everything up to the last.
- Another clause keeps a word that it reaches from a symbol or from the first three words, as one for `%s`
  does. So does one that runs on to the closing quote mark, as one for `done")` does, and any whose run
  overlaps that one's, since the mark has to be read as before. The other words are still skipped.

## Decisions and limits

- A symbol is any character but a letter, a digit, a space or a tab. Invisible characters count, and
  one that has no name is spoken by its code, as in "symbol 2603". A combining mark is a symbol too,
  unless it's a letter's accent. Letters and digits may be of any script.
- One space between two things is only a pause, unless it's next to a symbol inside quotes. So
  `a - b` and `a -b` are reported, with no clause responsible. Other blanks are spoken.
- Names are split into words, so `userId` is "user cap id". A clause matches whole words, by case.
- Two or more capitals stay together as one word if the next letter is of a script that has no capitals, so
  `HTTP请求` is "all caps http 请求". A single capital joins such letters, as in "cap x轴".
- A neighbor is the nearest symbol, name or number on that side, past any blanks. "A space" and "no
  space" are about what touches it, and indentation is neither.
- A line is read from the left. Of the clauses that match at one place, the one that covers more wins,
  and then the later one.
- Only an empty line is blank, for every rule. One of nothing but spaces or tabs is an ordinary indented line.
- A blank line has no words, so a line that's silenced altogether sounds like it.
- "The line above" skips blank lines, and a tab stop is four columns.
- A line that isn't blank and has no indentation begins "no indent" if the line above is indented. That's
  its indentation for every purpose: only a clause for indentation changes it, and Shorten gives "0". It's
  inside quotes if the line break before it is. The line still counts as not indented, and its first symbol
  or name is still at the start of the line.
- Lines are also reported if they differ only by some English homophones ("for" and "4"), or in where
  their words break ("file name" and "filename"). That's a rough guess at what a voice does, and it misses
  a break beside a homophone or a single letter: "some thing" and "something" aren't reported, and nor are
  "x pos" and "xpos". So with capitals silenced, `xPos` and `xpos` are neither sound-alikes nor a hidden slip.
  A wider guess would raise more false alarms.
- Code inside a string is skipped like its other words, so Silence long strings takes `total` and `paid` from
  `f"{user.first_name} owes {total - paid}"`.
- An exception for one word doesn't keep it in a long string. Even with a later Speak `not` in full,
  `"the file could not be saved"` is heard as "the file could", since the clause that covers more wins.
- A contraction is two words, so `"can't open file"` is long, and loses "file".
- A responsible clause may hide nothing by itself. If one silences both `()` and single parentheses, it's
  listed for `f()!` and `f( )`, beside the clause for `!`. To list just those that mend a set when they're
  turned off would leave some sets with none.
- For `(!a)` and `!(a)`, the sentence says that one symbol is in different places, though two clauses are
  listed.
- Where two lines differ by things that sound the same, those are spelled out, as in "s u m".
- "Tell lines apart" tries the first four pieces that differ in each line. It offers at most five repairs,
  with one exception at most for each thing that a clause can apply to. A change that would silence more
  isn't offered, and takes no other's place.
- A repair may still hide a slip in other ways, with no warning. Turning off a clause can uncover one that
  gives `<` and `>` the same name, for instance.
- Where several changes give a line the same text, the leftmost is the one that's listed. A symbol that's
  alone on its line, with no blanks after it, takes its indentation with it. A capital that has no small
  letter, such as ℝ, can't be lost. A slip's place counts characters from 1, and a tab is one.
- The slips are looked for in the background, after a pause in typing. Until they're found, the tab, the
  report and Alt+T say "Still looking for slips", and Alt+T follows that with the total. The editor doesn't
  wait for its warning before it saves, and warns about a clause that's turned off as if it were on.
- With the starters, 3,000 lines of real code took 2 to 4 seconds. But each slip's whole line is read again,
  so the time grows with the square of a line's length. One minified line of 5,000 characters took about 25
  seconds, and a longer one would take minutes. No line's slips are given until then, but the rest of the page
  works.
- Quotes are found without knowing the language. Marks pair up within a line, or across lines for
  backticks and triple quotes. Apostrophes and Rust's lifetimes are guessed at. Once a line has had `//`,
  or `#` and a space, outside quotes, any later mark in it pairs only within that line, and opens nothing
  if it has no partner there. That still gets these wrong:
  - A stray backtick or triple quote in a regular expression, or in another kind of comment, such as
    `/* */`, `--` or `#` with no space, pairs with the next one, even if that's in a `//` comment. That
    swaps inside and outside from there on.
  - Python's `a // b` is taken for a comment. So a string that opens later in that line and goes on to the
    next is missed, and its closing mark is then a stray one.
  - A Rust lifetime can pair up with a literal such as `'('` later in its line. So can a mark in a regular
    expression, as in `/"/`, or the closing mark of a string that touches a name, as in `in'a '`.
  - A backslash always escapes the next mark, so a raw string that ends in one isn't closed there. With
    backticks, as in Go, that swaps inside and outside on the following lines.
  - Code between Markdown's ` ``` ` fences is all inside quotes.
- A clause for long strings skips nothing between backticks that span lines, even in a real string. But a wrong
  guess at other quotes, or at backticks within one line, can make it skip ordinary words. So
  `if (/"/.test(s) && !a.isAdmin) f("x")` loses `isAdmin` and `f`. The editor and the help warn of that, but
  nothing points out where it happens.
- Browser tabs share the clauses. If one rewrites or deletes a clause that another is editing, the edit
  is saved as a new clause. The editor's forecast follows such changes, and what's typed and the focus stay.
- Each tab has its own code until it's closed. A new tab starts with the last that was changed.
- The history, half-written clauses and a closed tab's older code aren't saved. So nothing can be undone
  after a reload, or after another tab changes the clauses.
- An announcement's × is only for the pointer, because it would trap Tab. Every announcement goes by itself.

## What's proved

These hold for all code and all clauses, whenever the reading finishes. The claims are in
site/src/rules/, and in site/src/app.stet. A *piece* is what's read as one: a symbol, a word, a capital,
some blanks, or a run of those that one clause covers.

The proofs take three things on trust, which are only tested:

- **Where the quotes are.** "Inside quotes" and "a string" mean what the page has guessed. Where it guesses
  wrong, a clause for long strings can skip words of ordinary code, as said above.
- **How code becomes words:** which characters are symbols and what they're called, how names and numbers are
  split, and what's said for capitals and blanks.
- **Which different words sound the same,** such as "for" and "4".

**Reading** (lines, quotes, coverage, matching, reading, examples)

- A clause matches exactly where it's turned on and its target, neighbors, indentation and quotes all fit.
  Each line's indentation is measured, and compared with the line above, as described here.
- No quote runs past the end of a line that has `//` or `# ` outside quotes.
- A clause covers only the symbols, names and numbers that were typed into it. The exception is a clause for
  long strings, which covers names and numbers but no symbols.
- A symbol that no clause matches is spoken by its full name, which has at least one word.
- Of the clauses that match from one place, the one that covers more wins, and then the later one.
- Rename says exactly your words, Silence says nothing, and Speak in full says the full words. Shorten says a
  symbol's short name, and keeps all of a number. How it shortens names, capitals and blanks is only tested.
- With no clauses, or with the starters, a line whose indentation differs from the line above begins with
  that indentation in full, or with "no indent", unless it's blank. That "no indent" is said nowhere else
  is only tested.
- With those clauses, the last indentation that was spoken is that of the line you're on, unless it's empty. If
  none has been, that line is at the margin. This doesn't count other words that sound like indentation, such as
  the "2 spaces" after a silenced parenthesis in `(  b)`.
- A piece goes silent only if a Silence clause that's turned on covers it, or if Rename or Shorten has
  already spoken for its long string.

**Long strings** (coverage, cuts, reading)

- A clause for long strings never covers a string's first three words, a symbol, the indentation or anything
  outside quotes. That the other clauses then read the first three words and all outside quotes just as
  they did is only tested.
- Just those quotes that open with a backtick and have a line break in them are marked as no strings, and the
  clause never covers what's so marked. Passing the marks on to each line's words is only tested.
- It applies only where its conditions fit and it wins. It then covers every word after the third, with its
  capitals and blanks, apart from those that another clause may keep (see "A string" above).
- Rename and Shorten speak at the first of the words that it covers, and not again. Silence says nothing, and
  Speak in full gives the words that there would be with no clauses.

**Words saved** (review)

- The words saved are the code's words in full, less those that are spoken. The count in full doesn't depend
  on the clauses, and nothing is saved if no clause is on.
- The percentage is rounded toward zero, and is 100 only if nothing is spoken.
- Each clause's uses and savings are those of the pieces that it won. A long string is one use.

**Sound-alikes** (lines, review, clashes, paging, findings, report)

- Every pasted line is read. Two that differ in writing and have the same words are always in one set.
- Each set has at least two different lines, which all sound the same.
- Every set is on one of the tab's pages, with each of its lines and their text. Drawing it is only tested.
- The report has a paragraph for every set, with a row for each way that its lines are written. Putting
  a row's line numbers into words is only tested, as is the rest of the report.

**The clauses responsible** (blame, findings)

- The clauses found for a set are exactly those that the definition above gives. Showing them is only
  tested.
- Each of those clauses has changed some words in one of the set's lines.
- A set has no responsible clause only if its lines would sound alike with no clauses.

**Slips** (hidden)

- Of a line's slips, those found are exactly the ones whose slipped line sounds as the line did. Listing a
  line's slips, and reading the slipped line as it would be in the code, are only tested.
- Grouping by kind loses and adds no slip, and puts the kind with most first. That none is listed twice, the
  order of ties and within a kind, each kind's clauses, and the editor's warning are only tested.
- An answer is given only for the code and clauses that it was found for, and equals a fresh search of them.
  That the page asks with its current ones, and that the editor clears an old warning about slips, are only
  tested.

**Repairs** (repairs, slip_repairs)

- Each repair that's offered tells its two lines apart, and costs the words that it says. It gives no two
  distinct lines the same words, unless they already sound alike. That it makes none alike by homophones
  or word breaks is only tested.
- The same holds for a slip's repairs. Each tells the line from the slipped line, and its cost and
  sound-alikes are those of the real code. Making the slipped line, and how many slips a repair leaves
  hidden, are only tested.
- No repair of either kind brings a symbol, a word, a capital or a blank of your code under a Silence clause,
  unless it's under one now. That such a change pushes out no other is only tested.
- For the first few pieces that differ, the changes to try include speaking each in full and turning its
  clause off. That a repair is then found and offered, with the cheapest first, is only tested.

**Editing** (rulebook, app)

- Saving an edit replaces no clause but the one that was opened, whatever has happened to the others
  since. Telling whether that one has changed, and that the editor saves by this rule, are only tested.
- The whole list is replaced only after a yes, or after finding that none of your own clauses would go.
  Finding those, what the question says, and asking again are only tested. Undo and Redo don't ask.

## What's only tested

Besides the parts named above: the sentences, the marked differences, the editor's forecast, Wordiest,
saving, and all that the page draws and does. Clauses are checked at run time as they're loaded or
imported. saved/ records their format, and a test loads and imports some that are in the earlier one.

- **A plain reader** (rules/model.tests) works on characters, and finds sound-alikes by trying every
  pair. The reading, the report and the Sound-alikes tab are compared with it on generated samples, which
  have every kind of clause, and code with digits, tabs, quotes, long strings and other scripts.
- **The slips** are compared with the plain reader's, which makes each change in the code and reads all of it
  again. So are what their repairs promise, and the editor's count. The page instead reads a slipped line
  between short stand-ins for the rest of the code, which are compared with the real thing on every short
  run of quote marks, escapes and comments. The search runs on copies, and a test sees that the code, its
  counts and its sound-alikes stay as they were.
- **The definition of responsible** is compared with really turning five simple clauses off, in every
  combination, for every pair of some short lines.
- **The repairs** are compared with trying simple changes one by one on generated samples: each that works
  has to be offered, or one as good. Each kind of piece also has a case that was worked out by hand.
- **The editor's forecast** is compared with a fresh editor's, after a second tab adds, edits, deletes, turns off
  or replaces clauses.
- **The keyboard** (keyboard.tests) is tested with no clicks: Tab reaches every control on each tab and in
  the editor, help and repair dialogs, and the page's own buttons work by their keys. Import is only
  followed as far as its button, since a test can't work the browser's file chooser.

The page has been tried in Chromium, but **not with a real screen reader**. Playing aloud is tested
with a fake voice.

## The code

site/src/rules/ has plain functions. Code becomes `lines` of `tokens`, then a `reading`, then
`clashes`, which `findings` and `blame` explain and `repairs` mends. `cuts` tells the reading which words of a
long string are taken. `hidden` tries each of a line's `slips` in its `surroundings`. workspace.stet holds the
clauses and their history, search.stet runs the search for slips in a worker, and site/src/views/ draws them.

It uses Stet's look, dialogs, toasts, tabs, menus, shortcuts, list keys, sortable list, data table, code
field, file button and undo. These parts were left out:

- **diff_view** compares two versions of a file. A set of sound-alikes may have many lines, which are
  lined up by their sound, and their difference has to be a sentence. So does a slip's.
- **pagination** turns the pages of sound-alikes, but not a kind's slips, where its numbered buttons would
  add several Tab stops to every kind.
- **panes** would add a Tab stop that does nothing for a listener, and the columns have to stack when
  the page is zoomed.
- **combobox** isn't needed, since each choice has at most eight options, for which a select does.
- **tooltips** would repeat the hints, which are written out beside their controls.
