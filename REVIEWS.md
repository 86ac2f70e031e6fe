# Reviews

## 2027-01-09, of commit 5575446

Two bugs were found, both in how work is kept. None was found in the drawings, loops or verdicts.
A slash separates lines.

### Bugs

**1. Emptying the editor with Backspace loses the work.**

- Input: in an empty editor, type `s1 s2 s1` / `= s2 s1 s2`. Press Backspace until the editor is
  empty, and open **Earlier work**.
- Right answer: it lists the derivation. README.md says that "emptying the editor leaves your text
  there", and so it does after Ctrl+A and Backspace. On a phone, holding Backspace is the usual way.
- What the page did: it listed only `s`. Undo can still bring the text back, but after a reload it's
  nowhere on the page or in its storage.

**2. Forgotten work comes back from a tab that's closed after "Forget my work".**

- Input: in one tab, type `s1 s2 s1 # my answer` / `= s2 s1 s2`. Open the page in a second tab, and
  there choose **Forget my work** and **Forget it all**. Close the first tab without touching its
  page. Then press Ctrl+Shift+T, as the next student might.
- Right answer: the tab opens on the first example, with no earlier work. README.md says that "a
  closed tab doesn't bring it back when it's reopened". It warns that an open tab keeps its text,
  but its cure is to "close the others before you leave a shared computer", which this student did.
- What the page did: the reopened tab showed the whole answer, and saved it to Earlier work again.
  If the first tab is closed before the work is forgotten, it does open clean.

### For the owner to decide

Each of these was seen, and may be as you want it.

- **Typing over your work erases it from Earlier work.** Type a derivation, press Ctrl+A, type
  `s1^3` and reload: only `s1^3` is kept. README.md allows this, but it's a common way to start the
  next exercise. Work that's undone and then reloaded is lost in the same way.
- **Earlier work fills up with visits.** Each reload that's followed by an edit takes one of the 50
  places. After 50 of those, an older piece of homework was gone, with no warning.
- **A lone `1` among bare lists is the identity** (README.md's open question). So the right step
  `1 2 -2` / `= 1` is "Not one move", and the wrong step `1 -1` / `= 1` is accepted. The Derivation
  panel shows `e` for that line, but the verdict doesn't say to write `[1]`.
- **A spare strand that the Markov menu added outlasts the text.** On line 1 of `s1 s1` /
  `= s1 s1 s3 s3^-1`, choose Stabilize. Empty the editor, type `s1^3` and join the ends. The trefoil
  is now "3 loops: a link" on 4 strands, though the student never pressed a strand button.
- **Typing through an earlier text resets that text's strands.** Type `s1^2`, add a strand, and open
  an example. Empty the editor and type `s1^2 s2`. The `s1^2` in Earlier work has lost its third
  strand, and so its third loop.

### What was tried

The built page was served from a subfolder, and driven in Chromium alone.

- 581 random derivations in all four notations, on up to 12 strands, with about 3,700 rewrites,
  insertions, Markov moves and searches, and Undo and Redo after some. Every verdict, strand count,
  loop count and linking number agreed with a model written for this review.
- Odd text: LaTeX, a book's dots, malformed lists, no-break spaces, emoji, Vietnamese through an
  input method, a paste with Windows line ends, and links with bad values.
- The limits: 300 crossings, 12 loops, brackets 39, 40 and 5,000 deep, and huge powers. Searches
  across the longest words took under 0.4 s, and a paste of 2,000 short lines took about 1 s.
- Double clicks, touch at 360 pixels, two tabs, reloads, reopened tabs, a change of language and then
  Back, and Copy link over plain HTTP.

## 2027-01-09, a second review, of commit e70e6c4

Three more bugs were found: in the editor, in selecting, and in forgetting. None was found in the
drawings, loops or verdicts. The numbers go on from the first review, since README.md cites those.

### Bugs

**3. After the page has written in the editor, Ctrl+Z adds text that was erased earlier.**

- Input: in an empty editor, type `s2`, and erase it with Ctrl+A and Backspace. Open the example
  **Hopf link**, and press Ctrl+Z once.
- Right answer: the example is taken back, or nothing happens. README.md leaves Ctrl+Z to the
  browser, but no undo should make a word that nobody wrote.
- What the page did: the word became `s1^2s2`, with no mistake marked. The page drew it on three
  strands under `# Hopf link`, and saved it to Earlier work.
- It happens after a rewrite too. On a first visit, erase the example in the same way, paste
  `s1 s2 s1`, choose its rewrite, and press Ctrl+Z twice. The rewrite stays, the whole example is
  added after it, and the finished derivation now has "a gap from line 2 to line 3".
- The page's own Undo takes the stray text away. Chromium does the same in a bare text area whose
  text a script has set, and no other browser was tried.

**4. Once the strip has two rows, selecting in it picks the wrong symbols.**

- Input: in a window of 1366 by 768, open the example **Torus link T(4, 6)**. In the strip, drag the
  mouse straight across from the first symbol to the third.
- Right answer: those three symbols are selected, and their crossings light up, as SPEC.md says.
- What the page did: the strip jumped up by a row during the drag, so all 18 symbols were selected
  and lit, and the rewrites on offer were those of the whole word.
- Clicks go wrong too. At 1280 by 800, with `(s1 s2)^9`, three clicks where the first three symbols
  stood selected symbols 15 and 16.
- It began at 14 symbols in a window 1,280 pixels wide, at 16 in 1,366, and at 25 in 1,920. It didn't
  happen at 800, where the page scrolls.
- The drawing jumps as well, though README.md says that picking a crossing there "doesn't move it".
  Picking the first three in that example moved the first by 24 pixels.

**5. Where the browser won't store anything, "Forget my work" leaves the work on the page.**

- Input: block sites from saving data in Chromium's settings, as a shared computer might. Type
  `s1 s2 s1 # my answer` / `= s2 s1 s2`. Choose **Forget my work** and **Forget it all**, and open
  **Earlier work**.
- Right answer: it lists nothing. The question says that "all earlier work will be erased", and
  README.md says that nothing of the work is then left on the page.
- What the page did: the editor went back to the first example, but Earlier work still listed the
  answer, and choosing it brought all of it back. A reload does clear it. The work is also still
  listed when the storage is full. The only warning is the one that changes couldn't be saved.

### For the owner to decide

Each of these was seen, and may be as you want it.

- **The search can miss a single line above a `~` line.** For `s1^3 s2 s2^-1 s2 s2^-1` / `~ s1^3` it
  finds "no way across", yet typing `= s1^3 s2 s2^-1` between them completes the derivation. After
  the gap the `~` line has two strands, and README.md says that the search keeps those. The student
  isn't told that the strands are the reason.
- **Another open tab keeps more than its editor's text.** Type an answer, open an example, and
  forget your work from a second tab. The first tab shows only the example, so it looks safe to
  leave. But Undo there brings the answer back, and saves it again.
- **Ctrl+Y can fail to bring back what Ctrl+Z took.** Erase the first example, type `s1 s2 s1`, and
  press Ctrl+Z until the example is back. Ctrl+Y then only empties the editor, and Earlier work has
  just `s`. The page's Undo still has the word, eight presses back. A bare text area loses it too.

### What was tried

The released page was served from a subfolder, and driven in Chromium alone.

- About 2,900 random actions by mouse, touch and keys, at three widths, some while the ends were
  joining. After 2,345 of them the line on show could be read, and each crossing was read back from
  the drawn curves. The strands on top, signs, colors, lit crossings and linking numbers all agreed.
- The browser's own undo and redo among the page's edits, and drags and clicks at five window sizes.
- Storage that's blocked or full, a restart of the browser, and two tabs on the same text.
- Links with `%`, `#`, quotes and emoji, a folder with a Vietnamese name, a host that drops `.html`,
  and the chosen language in a new tab.
- Sorting the linking numbers, dark mode, the layout for print, and 50 earlier texts on a phone.
- Searches between short words on 12 strands took under 0.4 s. With 100 lines of about 280 crossings,
  a key took about 0.1 s.
