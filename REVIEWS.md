# Reviews

## 2027-01-09, of commit 5575446

Two bugs were found, both in how work is kept. None was found in the drawings, loops or verdicts.
A slash separates lines.

### Bugs

**1. Emptying the editor with Backspace loses the work.**

- Input: in an empty editor, type `s1 s2 s1` / `= s2 s1 s2`. Press Backspace until the editor is
  empty, and open **Earlier work**.
- Right answer: it lists the derivation. README.md says that "emptying the editor leaves your text
  there", and so it does after Ctrl+A and Backspace. On a phone, holding Backspace is the usual way.
- What the page did: it listed only `s`. Undo can still bring the text back, but after a reload it's
  nowhere on the page or in its storage.

**2. Forgotten work comes back from a tab that's closed after "Forget my work".**

- Input: in one tab, type `s1 s2 s1 # my answer` / `= s2 s1 s2`. Open the page in a second tab, and
  there choose **Forget my work** and **Forget it all**. Close the first tab without touching its
  page. Then press Ctrl+Shift+T, as the next student might.
- Right answer: the tab opens on the first example, with no earlier work. README.md says that "a
  closed tab doesn't bring it back when it's reopened". It warns that an open tab keeps its text,
  but its cure is to "close the others before you leave a shared computer", which this student did.
- What the page did: the reopened tab showed the whole answer, and saved it to Earlier work again.
  If the first tab is closed before the work is forgotten, it does open clean.

### For the owner to decide

Each of these was seen, and may be as you want it.

- **Typing over your work erases it from Earlier work.** Type a derivation, press Ctrl+A, type
  `s1^3` and reload: only `s1^3` is kept. README.md allows this, but it's a common way to start the
  next exercise. Work that's undone and then reloaded is lost in the same way.
- **Earlier work fills up with visits.** Each reload that's followed by an edit takes one of the 50
  places. After 50 of those, an older piece of homework was gone, with no warning.
- **A lone `1` among bare lists is the identity** (README.md's open question). So the right step
  `1 2 -2` / `= 1` is "Not one move", and the wrong step `1 -1` / `= 1` is accepted. The Derivation
  panel shows `e` for that line, but the verdict doesn't say to write `[1]`.
- **A spare strand that the Markov menu added outlasts the text.** On line 1 of `s1 s1` /
  `= s1 s1 s3 s3^-1`, choose Stabilize. Empty the editor, type `s1^3` and join the ends. The trefoil
  is now "3 loops: a link" on 4 strands, though the student never pressed a strand button.
- **Typing through an earlier text resets that text's strands.** Type `s1^2`, add a strand, and open
  an example. Empty the editor and type `s1^2 s2`. The `s1^2` in Earlier work has lost its third
  strand, and so its third loop.

### What was tried

The built page was served from a subfolder, and driven in Chromium alone.

- 581 random derivations in all four notations, on up to 12 strands, with about 3,700 rewrites,
  insertions, Markov moves and searches, and Undo and Redo after some. Every verdict, strand count,
  loop count and linking number agreed with a model written for this review.
- Odd text: LaTeX, a book's dots, malformed lists, no-break spaces, emoji, Vietnamese through an
  input method, a paste with Windows line ends, and links with bad values.
- The limits: 300 crossings, 12 loops, brackets 39, 40 and 5,000 deep, and huge powers. Searches
  across the longest words took under 0.4 s, and a paste of 2,000 short lines took about 1 s.
- Double clicks, touch at 360 pixels, two tabs, reloads, reopened tabs, a change of language and then
  Back, and Copy link over plain HTTP.
