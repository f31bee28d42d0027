# Spoken Code Rule Editor

This page is for a blind developer who wants her screen reader to say less without hiding anything
important. You paste some code, and build *clauses* that rename, shorten or silence its symbols,
names, capitals and indentation. The page gives the words that would be spoken, and counts the words
saved. It then lists the *sound-alikes*, which are lines that differ in writing but sound the same,
and the *slips*, which are typing mistakes that you wouldn't hear. It has no server, and saves your
work in the browser.

## Try it

The page is written in Stet, whose pages are experimental. With Node 22.15 or later, run
`stet run --watch`, and open http://127.0.0.1:8080.

1. Press **Delete all** to clear the starter clauses. Some of them go too far on purpose, so that
   there's something to find.
2. Replace the code (Alt+C) with these lines:

       if (ready) go();
       if (!ready) go();

3. Press **New clause** (Alt+N). Type `( ) ; !` under "Which symbols or names", choose **Silence**
   under "What to do", and press **Save clause**.

The page announces "Clause 1 added. 20 words saved, 6 spoken. 1 set of lines sounds alike."
**Reading** (Alt+R) has the words:

    Line 1: if ready go.
    Line 2: if ready go.

**Sound-alikes** (Alt+A) says what you've lost, and names clause 1 as responsible:

    Lines 1 and 2 sound alike
    Line 2 has “exclamation mark” where line 1 has nothing.

Press **Tell lines 1 and 2 apart**, and take the first repair, which speaks the exclamation mark in
full and costs 2 words. Line 2 becomes "if exclamation mark ready go", and no lines sound alike.

## What's proved, and what's only tested

These are **proved** for all code and all clauses, whenever the reading finishes. The rules further
down say where each proof stops.

- A symbol that no clause covers is always spoken, and a clause applies only where its conditions
  fit.
- Different lines with the same words are always found, with just the clauses that are responsible.
- The count of words saved is right.
- With no clauses, or with the starters, you hear each change of indentation.
- Every repair that's offered tells its two lines apart, costs what it says, and silences nothing
  more.
- Saving an edit replaces no clause but the one that you opened.

These are **only tested**, and the proofs take the first three on trust:

- The page guesses where the quotes are, and can be wrong.
- It splits code into symbols, names and numbers, and has full and short words for those, for
  capitals and for blanks.
- It guesses which different words sound the same, such as "for" and "4".
- It lists a line's slips, searches for repairs, and forecasts what a clause would do.
- It draws, words and saves the results, and works by keyboard.

The page has been tried in Chromium, but **not with a real screen reader**. `stet prove` proves the
claims, and `stet test` runs the tests, which need Chromium.

## The rules

A rule that's marked *Proved* is proved, apart from any part that the mark leaves out. The others
are only tested. A *piece* is what's read as one: a symbol, a word, a capital, some *blanks* (spaces
or tabs), or a run of those that one clause covers.

### The keyboard and the results

- Everything can be built and reviewed by keyboard, and every result is given as text. F1 lists the
  keys, and Ctrl+K finds a command. On a Mac, the Option shortcuts don't work inside a text field.
- In Reading, Up and Down move by line, and Left and Right by piece. Enter opens a clause for that
  piece, and Space plays the line in the browser's voice.
- **Wordiest** (Alt+W) shows which punctuation still takes the most words.
- **Report** (Alt+P) has the totals, sound-alikes, kinds of slip, clauses and reading as plain text.
- Alt+T announces the totals. Every announcement goes by itself. Its × is only for the pointer,
  because it would trap Tab.

### How code becomes words

- A symbol that no clause covers is always spoken, by its full name, which has at least one word.
  *Proved.*
- A symbol is any character but a letter, a digit, a space or a tab. Invisible characters count, and
  so does a combining mark that isn't a letter's accent. One with no name is spoken by its code, as
  in "symbol 2603". Letters and digits may be of any script.
- One space between two things is only a pause, unless it's next to a symbol inside quotes. Other
  blanks are spoken.
- Names are split into words, so `userId` is "user cap id". Two or more capitals stay together
  before a script that has no capitals, so `HTTP请求` is "all caps http 请求". A single capital joins
  such letters, as in "cap x轴".

### Clauses

- A clause matches exactly where it's turned on and its target, neighbors, indentation and quotes
  all fit. *Proved.*
- Unless it's for long strings, it covers no symbol, name or number but those typed into it.
  *Proved.* It matches whole words, by case.
- A neighbor is the nearest symbol, name or number on that side, past any blanks. "A space" and "no
  space" are about what touches the match, and indentation is neither. *Proved.*
- A line is read from the left. Of the clauses that match at one place, the one that covers more
  wins, and then the later one. *Proved.*
- Rename says exactly your words, Silence says nothing, and Speak in full says the full words.
  Shorten says a symbol's short name, and keeps all of a number. *Proved, but not how names,
  capitals and blanks are shortened.*
- A piece goes silent only if a Silence clause that's turned on covers it, or if Rename or Shorten
  has already spoken for its long string. *Proved.*

### Indentation

- An *empty* line has no characters, and the page calls it "a blank line". One of nothing but blanks
  is an ordinary indented line.
- "The line above" skips empty lines, and above the first line is the margin. A tab stop is four
  columns. *Proved.*
- A line at the margin begins "no indent" if it isn't empty and the line above is indented. That's
  its indentation for every purpose: only a clause for indentation changes it, and Shorten gives
  "0". It's inside quotes if the line break before it is. The line still counts as not indented, and
  its first symbol or name is still at the start of the line.
- With no clauses, or with the starters, a line that isn't empty says its indentation in full when
  that differs from the line above. So the last indentation that you've heard is that of your line,
  unless it's empty. Until you've heard any, you're at the margin. *Proved.* Other words can still
  sound like indentation, such as the "2 spaces" after a silenced parenthesis in `(  b)`.

### Quotes

- Quotes are found without knowing the language. Marks pair up within a line, or across lines for
  backticks and triple quotes. Apostrophes and Rust's lifetimes are guessed at.
- Once a line has had `//`, or `#` and a space, outside quotes, any later mark in it pairs only
  within that line, or opens nothing. *It's proved that no quote runs past the end of such a line.*

The guess gets these wrong:

- A stray backtick or triple quote in a regular expression, or in another kind of comment (`/* */`,
  `--`, or `#` with no space), pairs with the next one, even in a `//` comment. That swaps inside
  and outside from there on.
- Python's `a // b` is taken for a comment. So a string that opens later in that line and goes on to
  the next is missed, and its closing mark is then a stray one.
- A Rust lifetime can pair up with a literal such as `'('` later in its line. So can a mark in a
  regular expression, as in `/"/`, or the closing mark of a string that touches a name, as in
  `in'a '`.
- A backslash always escapes the next mark, so a raw string that ends in one isn't closed there.
  With backticks, as in Go, that swaps inside and outside on the following lines.
- Code between Markdown's ` ``` ` fences is all inside quotes.

### Long strings

A *string* is a stretch of one line that's inside quotes, so each line of a docstring is counted
afresh. Its words are its numbers and the words of its names, and it's *long* if it has more than
three. Choose **Long strings** under "Applies to" for a clause about those.

- Where it wins, the clause covers the words after the third, each with the capitals and blanks just
  before it, unless another clause keeps one. It never covers the first three words, a symbol, the
  indentation or anything outside quotes. *Proved.* The first three words, and all outside quotes,
  are read as they would be without it.
- What's between backticks, single or triple, that open on one line and close on another is no
  string, even on their first and last lines, since it's often code. For every other clause, it's
  inside quotes. *Proved, but not the passing of that mark on to each line's words.*
- Silence skips the words, and Speak in full reads them as if there were no clauses. Rename says
  your words once, at the first of them, and Shorten says "more" there. *Proved.* Symbols among them
  are still read, so `"one two three four, five"` is shortened to "one two three more comma".
- The words are taken together. Their neighbors are what comes before the first, blanks and all, and
  after the last. Against another clause that matches at the first, the clause counts as covering
  everything up to the last. *Proved.* So even with a later Speak `not` in full,
  `"the file could not be saved"` is heard as "the file could".
- Another clause keeps a word that it reaches from a symbol or from the first three words, as one
  for `%s` does. So does one that runs on to the closing mark, as one for `done")` does, and any
  whose run overlaps that one's. The other words are still skipped.
- A contraction is two words, so `"can't open file"` loses "file". Code inside a string is skipped
  too, so `f"{user.first_name} owes {total - paid}"` loses `total` and `paid`.
- A wrong guess at the quotes can make the clause skip ordinary words, so
  `if (/"/.test(s) && !a.isAdmin) f("x")` loses `isAdmin` and `f`. The editor and the help warn of
  that, but nothing points out where it happens.

### Words saved

- The words saved are those of the reading with no clauses, less those that are spoken. *Proved.*
- The percentage is rounded toward zero, and is 100 only if nothing is spoken. *Proved.*
- A clause's uses and savings are those of the pieces that it won, and a long string is one use.
  *Proved.*

### Sound-alikes

- Every pasted line is read, and any two different lines with the same words are in one set. Each
  set has at least two different lines, which all sound the same. *Proved.* An empty line has no
  words, so a line that's silenced altogether sounds like it.
- Every set is on one of the tab's pages, and in the report, with each way that its lines are
  written. *Proved, but not the drawing, or putting the line numbers into words.*
- Lines are also reported if they differ only by some English homophones, or in where their words
  break ("file name" and "filename"). That rough guess misses a break beside a homophone or a single
  letter, as in "some thing" or "x pos". So with capitals silenced, `xPos` and `xpos` are neither
  sound-alikes nor a hidden slip.
- A sentence says how the lines differ. It spells out things that sound the same, as in "s u m".
- Each set comes with the clauses responsible, and no others. Each has changed some words in the
  set, and there are none exactly when the lines would sound alike with no clauses. *Proved, but not
  the showing of them.*

A clause is *responsible* if it changes how something in one of the set's lines sounds, and the
other lines, repeats included, don't all share that change. To share it, a line has to have the same
change at the same point in the sound, as many times, and at the same place in the order of such
changes. Here, three clauses silence `!`, `;` and the parentheses:

| Lines | Responsible |
|-|-|
| `!ok;` and `ok;` | The clause for `!`. Both lines lose the same semicolon. |
| `(a+b)*c` and `a+(b*c)` | The one for parentheses, which are at different points. |
| `(!a)` and `!(a)` | Both of those, since only the order differs. The sentence names just one symbol as moved. |
| `a - b;` and `a -b;` | None, since the space is only a pause. |

Turning off a responsible clause may not be enough, since one that it overrode can take its place,
and is then listed. A responsible clause may also hide nothing by itself. If one silences both `()`
and single parentheses, it's listed for `f()!` and `f( )`, beside the clause for `!`.

### Slips

A slip is one of these changes to one line, in quotes and comments too:

1. One symbol is left out. If no name, number or symbol touches it, the blanks after it go too, or
   if there are none, those before it, even if they're its indentation.
2. One symbol is swapped for the other in its pair: `<>`, `+-`, `*/`, `&|`, `=!`, `.,`, `:;`, `'"`,
   `()`, `[]`, `{}`.
3. One word of a name loses all its capitals. A capital with no small letter, such as ℝ, can't be
   lost.
4. A line that isn't empty, and is indented unlike the line above, takes that line's indentation.

Changes that give a line the same text count once, as the leftmost. A slip's place counts characters
from 1, and a tab is one.

- The slipped line is read as if that change alone had been made in the code, so its neighbors,
  quotes and indentation are found afresh.
- A slip is *hidden*, and listed, exactly when that line sounds as it did. *Proved, but not the
  listing of a line's slips, or the rule above.* Its responsible clauses are those for a set of the
  two lines.
- Each symbol left out is a *kind* of slip, as is each swap in each direction. Lost capitals are one
  kind, and indentation is one. Grouping by kind loses and adds no slip, and puts the kind with most
  first. *Proved.* Ties go by their first slip's line, then its column, then the order above.
- **Slips** (Alt+S) shows one slip of each kind at a time, with Previous, Next and a field for its
  number.
- The search runs in the background, after a pause in typing, and never changes the code, its counts
  or its sound-alikes. Until it ends, the tab, the report and Alt+T say "Still looking for slips",
  and Alt+T follows that with the total.
- An old answer is never given as the current one, which always equals a fresh search. *Proved, but
  not that the page asks with its current code and clauses.*
- With the starters, 3,000 lines of real code took 2 to 4 seconds. But the time grows with the
  square of a line's length, and one minified line of 5,000 characters took about 25 seconds. A
  longer one would take minutes. No slips are given until then, but the rest of the page works.

### Repairs

"Tell lines apart" offers repairs for a set, and "Make it heard" for a slip. Each adds an exception
or turns a clause off.

- A repair tells its two lines apart, and costs the words that it says on your code. *Proved, but
  not the making of a slipped line.* A slip's repair also says how many slips of that kind it leaves
  hidden.
- It makes no more of your lines sound alike. *Proved for lines with the same words, but not for
  homophones or word breaks.*
- It brings nothing in your code under a Silence clause that isn't under one now. *Proved.* A change
  that would do so takes no other's place.
- The first four pieces that differ in each line are tried. *It's proved that the changes to try
  include speaking each in full, and turning its clause off.* At most five repairs are offered, the
  cheapest first, with at most one exception for each thing that a clause can apply to.
- A repair may hide a slip in other ways, with no warning. For instance, turning off a clause can
  uncover one that gives `<` and `>` the same name.

### Editing and saving

- Before you save a clause, the editor forecasts what it would save, which lines would start to
  sound alike, and how many slips it would start to hide. It treats a clause that's turned off as if
  it were on, and saving doesn't wait for the slips. A warning about slips goes as soon as it's out
  of date.
- Browser tabs share the clauses. Once it has caught up, the forecast is for the clauses as they are
  now, and what's typed and the focus stay.
- Saving an edit replaces no clause but the one that was opened. If another tab has rewritten or
  deleted that, the edit is saved as a new clause. *The first is proved, but not telling whether
  that clause has changed, or that the editor saves by this rule.*
- Clauses can be turned off, reordered, undone, exported and imported. The export is this page's own
  JSON, and doesn't configure a screen reader.
- Import, Restore starters and Delete all replace the whole list. If that would delete clauses of
  your own, they ask first and say how many, and ask again if another tab changes those before you
  answer. Undo and Redo don't ask. *It's proved that the list is only replaced after a yes, or after
  finding that none would go.*
- Clauses that an earlier version saved or exported still load, and read the code by these rules.
  All clauses are checked as they're loaded or imported.
- Each tab has its own code until it's closed. A new tab starts with the last that was changed.
- The history, half-written clauses and a closed tab's older code aren't saved. Nothing can be
  undone after a reload, or after another tab changes the clauses.

## How it's tested

- **A plain reader** (rules/model.tests) works on characters, tries every pair of lines, and makes
  each slip in the whole code. The reading, the sound-alikes, the report, the slips, their repairs
  and the editor's count are compared with it on generated samples.
- The page reads a slipped line between short **stand-ins** for the rest of the code. Those are
  compared with the real thing on every short run of quote marks, escapes and comments.
- **The blame** is compared with really turning five clauses off in every combination, **the
  repairs** with trying simple changes one by one, and **the forecast** with a fresh editor's after
  another tab's changes.
- **The keyboard** is tested with no clicks. Import is only followed as far as its button, since a
  test can't work the file chooser. Playing aloud is tested with a fake voice.
- **The speed of typing** is only measured by hand, since no test depends on the clock. All of the
  code is read again after every key, so a test of the page's memory checks that the words that no
  clause changes aren't copied.

## The code

site/src/rules/ has plain functions and their claims. Code becomes `lines` of `tokens`, and
`line_reader` makes a `reading` of each, by `matching` and, for long strings, `tails`. Those three
are judged by the definitions in `right_reading`, `coverage` and `tail_coverage`, which are never
run. Readings become `clashes`, which `findings` and `blame` explain and `repairs` mends. `hidden`
tries each of a line's `slips` in its `surroundings`.

In site/src/, pasted.stet holds the code, workspace.stet holds the clauses and their history,
search.stet looks for slips in a worker, and views/ draws them. app.stet has the claims about
replacing the list. saved/ records the format of the saved clauses.

The page uses Stet's look, dialogs, toasts, tabs, menus, shortcuts, list keys, sortable list, data
table, code field, file button and undo. These parts were left out:

- **diff_view** compares two versions of a file, but a set may have many lines, and a difference has
  to be a sentence.
- **pagination** turns the pages of sound-alikes, but would add several Tab stops to every kind of
  slip.
- **panes** would add a Tab stop that does nothing for a listener, and the columns have to stack
  when zoomed.
- **combobox** isn't needed, since each choice has at most eight options.
- **tooltips** would repeat the hints, which are written out beside their controls.
