# Reviews

## 2027-01-08, at ebf8c1e

### Bugs

**1. After a raw string that ends in a backslash, Long strings skips ordinary code on the following lines.**
Have one clause, Silence long strings, and paste this Go:

    sep := `\`
    if user.admin && count > limit {
    re := `x`

- Right: line 2 reads "if user dot admin ampersand ampersand count greater than limit left brace". It's in no
  string, and rule 13 and the ticket say that the clause never changes anything outside quotes. This isn't
  among the wrong guesses about quotes that README.md listed.
- Seen: "if user dot admin space ampersand ampersand space greater than space left brace". `count` and `limit`
  are gone, with no warning.
- In Go 1.26's own os/file_windows.go, 26 lines of code that have no quote mark lose words. Line 348,
  `fi, err := Stat(destpath)`, loses `destpath`.
- C#'s `p = @"C:\dir\"; if (a.b && c.d > limit) Run("x");` loses `a`, `b`, `c`, `d`, `limit` and `Run`.

**2. The editor's forecast goes stale when another tab changes the clauses, and misses new sound-alikes.**
Have no clauses, and the two lines `a == b;` and `a != b;`. In one tab, write Silence `!=`, and don't save it.
In a second tab, add Silence `==`. Go back to the first.

- Right: "Lines 1 and 2 would start to sound alike", and "In all: 5 words saved, 6 spoken. 1 set of lines sounds
  alike". README.md promises that before she saves, and an editor that's opened afresh says it.
- Seen: ten seconds later there's no such warning, and it still says "In all: 3 words saved, 8 spoken. No lines
  sound alike". The warning about slips below that has been brought up to date, so it all looks current.
  Saving then announces "5 words saved, 6 spoken. 1 set of lines sounds alike".

### For the owner to decide

- **Should Long strings trust the guess at quotes?** A wrong guess used to change only how symbols were read,
  and now it drops names. Each of these was seen with Silence long strings:
  - `if (/"/.test(name) && !user.isAdmin) throw Error("bad");` loses `isAdmin`, `throw` and `Error`.
  - `if x in'a ' and not user.is_admin or 'b':` loses `is_admin` and `or`.
  - Code that's pasted with its Markdown fence is all one string, so each line keeps only three words.
  - So is the code after a stray backtick in `/* */`, or after a docstring that opens behind `n // 2`. A Rust
    lifetime before `'('` does it within its line. README.md already listed those three guesses as wrong.
- **Should code inside a string be skipped?** `f"{user.first_name} owes {total - paid}"` loses `total` and
  `paid`, and `${…}` in a template is treated alike. That's as the ticket says.
- **Should she be able to keep one word?** After Silence long strings, a later Speak `not` in full applies
  nowhere in `"the file could not be saved"`, which is heard as "the file could".
- **Is the wait for slips in one long line acceptable?** With the starters and Silence long strings, an inline
  base64 picture of 5,000 characters took 17 seconds, 10,000 took 64, and 20,000 took five minutes. No other
  line's slips are given until then. README.md says so, and the rest of the page does keep working.
- **Should a lost capital beside a single letter or a homophone count as hidden?** With the starters, `xPos` and
  `xpos`, or `someThing` and `something`, are neither sound-alikes nor slips. README.md names this gap.

### What was tried

All of it was on the built page in Chromium, apart from some short readings by `stet eval`. No screen reader was
used. Nothing else was wrong in these:

- The words spoken and the sets, counted again from the report of a 2,630-line file, under two lists of clauses.
  The hidden slips of 125 of its lines, by making each of 975 slips in the code field, under both lists. Eight
  kinds' first repairs, against their costs and the slips that they leave.
- Files of up to 6,425 lines, where no step took over 4 seconds. A set of 3,000 lines, and a line of 200,000
  characters that was replaced during its search.
- Other scripts, emoji, control characters, CRLF, a lone surrogate, and odd numbers in the number fields.
- Imports that were empty, cut short, repeated or had a byte order mark. Full storage, reloads, Back, a frozen
  tab, reordering and Undo.
- The palette, and shortcuts inside dialogs. Escape, pressed over and over, stops dismissing "Discard your
  changes?" the second time that it's asked, but its buttons work and nothing is lost.

## 2027-01-08, second review, at c1f83aa

The code hasn't changed since the review above, so its two bugs and five questions still stand.

### Bugs

**1. An acronym is cut in two when Chinese, Japanese or Korean follows it.** It's a small one.
Have no clauses, and paste these comments. Those languages put no space after a Latin word.

    // 发送HTTP请求
    // URLを入力
    // ID가 없음

- Right: the acronym stays whole, as in "slash slash 发送 all caps http 请求", which is what `// 发送 HTTP 请求`
  gives. README.md says that letters may be of any script, and that names are split into words. The last
  capital doesn't begin a word here, as the H of `HTTPHeader` does.
- Seen: "发送 all caps htt cap p请求", "all caps ur cap lを入力" and "cap i cap d가 없음". With the starters, the
  first is "发送 htt p请求".
- A clause that renames `HTTP` passes over line 1, though it applies where there are spaces.

### For the owner to decide

- **Should a repair warn that it would hide more?** Have Silence `!`, then Rename `!` to "not", and the lines
  `if !ready` and `if not ready`. "Tell lines 1 and 2 apart" opens with the focus on "Turn off clause 2", which
  "Saves 1 word". After it, line 1 is heard as "if ready", and the hidden slips go from 0 to 1. Neither the
  dialog nor the announcement says so. That keeps rule 11, but the editor does warn of new slips.
- **Should a line of nothing but spaces be spoken as indentation?** It's spoken, but it's skipped as "the line
  above", so the last indentation that she hears can be the wrong one. With the starters, and four spaces on
  line 4, this ends "8 spaces run job", "4 spaces", "log job", as if `log` were outside the `if`:

      for job in jobs:
          if job.ok:
              run(job)
      ····
              log(job)

  With no clauses, `x = 1⏎····⏎y = 2` likewise has "4 spaces" and then no "no indent". A test expects that, so it
  looks deliberate. But README.md says "A blank line has no words", and if this line isn't blank, rule 6 fails.
- **Should a contraction count as two of a string's three words?** With Silence long strings,
  `"can't open file"` is heard as "can single quote t open", while `"cannot open file"` is whole. That follows
  the ticket's definition of a word.

### What was tried

All of it was on the built page in Chromium, with no screen reader. Nothing else was wrong in these:

- The accessibility tree of the first screen and of Wordiest. Where the focus goes after a save, a deletion, a
  repair or Undo takes away the control that had it. The reading's cursor at both ends of 2,630 lines.
- Undo while a clause is being moved, 251 Undos in a row, and Ctrl+Z in and beside the code field. Shortcuts
  with the keys that Russian, Polish and Mac keyboards send. A window of 320 by 256, as at 400% zoom.
- The server gone after the page had loaded, storage blocked, and saved clauses that can't be read. A second tab
  changing the clauses under each repair dialog, and different code in two tabs through reloads.
- Eleven hand-edited imports, and an export and import of odd symbols and a very large number of columns.
  The downloaded report, and Wordiest's sorting and pages. Playing aloud, with a fake voice.
- Conditions at their edges, and the sentences that say how two lines differ, on about 30 small samples.
- 98 random samples with random clauses, and 5,880 random keys, with no error. Each of the 55 repairs that were
  applied cost what it said.
- 52,600 lines, whose slips took 25 seconds, and no other step over 4. Two lines of over 10,000 characters that
  sound alike. With 303 clauses on 2,630 lines, "Tell lines apart" held the page for 14 seconds.
