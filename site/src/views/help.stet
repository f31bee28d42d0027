// Explains how code is read. Its children are the list of shortcuts.
import widgets/dialog

pub view Help(children: view(), on.close) {
  <dialog.Dialog class="help" aria-labelledby="help-heading" on.close={on.close()}>
    <div class="row">
      <h2 id="help-heading">"Help"</h2>
      <button class="end" on.click={on.close()}>"Close"</button>
    </div>
    <div class="columns">
      <div class="stack">
        <h3>"With no clauses"</h3>
        <p>
          "Every symbol is spoken by name, and so are capitals and indentation. "
          "A line that comes back to the margin begins “no indent”. "
          "One space between two things is only a pause, unless it's next to a symbol inside quotes."
        </p>
        <h3>"Clauses"</h3>
        <p>
          "A clause renames, shortens or silences a symbol, a name, one word of a longer name, or a run of those. "
          "It can depend on its neighbors, the indentation and quotes. "
          "In the reading, a piece that a clause covers is tinted, or has a dashed box if it's silenced."
        </p>
        <h3>"Long strings"</h3>
        <p>
          "A string is long if it has more than three words inside quotes on one line. "
          "Each word of a name counts, and so does each number, so “userId 42” has three. "
          "A clause for long strings applies to the words after the third. Symbols among them are still read."
        </p>
        <p>
          "Such a clause never applies between backticks, single or triple, that open on one line and close on another, "
          "even on their first and last lines. For every other clause, that text is still inside quotes. "
          "Quotes are guessed at, and a wrong guess at other quotes can skip ordinary words."
        </p>
        <h3>"Sound-alikes"</h3>
        <p>
          "Lines that differ in writing but have the same words are always listed. "
          "Some common homophones count too, such as “for” and “4”, or “file name” and “filename”. "
          "Only the code that you paste is checked, so paste plenty."
        </p>
        <h3>"Slips"</h3>
        <p>
          "A slip is a typing mistake in one line: a symbol left out or swapped for its partner, "
          "a word's capitals lost, or the indentation of the line above. "
          "It's hidden if the line would still sound the same."
        </p>
        <p>"Your code and clauses are saved in this browser."</p>
      </div>
      <div class="stack">
        <h3>"Keys"</h3>
        children()
      </div>
    </div>
  </dialog.Dialog>
}
