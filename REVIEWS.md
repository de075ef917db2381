# Reviews

These describe the code as it was. Since then, the first review's bugs 1 and 4 and question 1, and
the second's bugs 1 and 2 and question 16's exact title, have been fixed. The owner has accepted the
rest, and README.md gives those that could hurt as limits.

## 2027-01-08, at 0970b0d

I drove the built page in Chromium. Each case below starts from a new shop with no books, unless it
says otherwise.

These held up:
- Six random shops, with every line pasted twice. Links, counts, the order of suggestions, and the
  gentlest path round each rejection all matched a separate model, before and after a merge.
- A double click on the entry to keep doesn't answer the merge's question. A merge outlasts killing
  the browser, and a backup, an erasure and a restore. Empty, cut and doubled backups are refused.
- Markup as a name or a title, and a title of 3,000 letters. Names in Hindi, Thai and Japanese that
  differ by one mark stay apart.
- 5,000 pasted cards over 3,927 books, and 40 long lists that make 189,871 links. The slowest step
  was a preview, at about 4 s, and no customer's step took 2 s (one run each).

### Bugs, worst first

**1. The browser's Back button leads into the unlocked desk.**
- Input: file some cards and stay at the desk. In the same tab, go to another page by its address.
  A minute later, press Back.
- Right: the desk asks for its code. README.md says that it "locks when the bookseller leaves it",
  and that customers use the browser unwatched. SPEC.md says that nobody's list is revealed.
- Seen: the desk is open, with every reader's name and list, and the back room's backup and erasure.
  In a second try I changed the code from there, and the bookseller's own was then refused. After
  four minutes away, the desk was locked.

**2. "Alien³" is taken for "Alien", which makes a false link.** Alan Dean Foster wrote both.
- Input: file the first four lines as a stack, and then the last two.

      Ann | Alien | Alan Dean Foster
      | Emma
      Bo | Alien | Alan Dean Foster
      | Emma

      Cy | Alien³ | Alan Dean Foster
      | Emma

- Right: three books and no link, or at least a question. Only two readers loved Alien and Emma.
  README.md lets titles differ in capitals and punctuation, and ³ is neither.
- Seen: no question and no new book. Cy's card says "Alien", which is linked to Emma by three
  readers. Adding Alien³ by hand is refused with "The shop already has that book."

**3. Picking any book silences the warning that a card has lost one.**
- Input: file the first stack in the merging ticket (`split_stack` in site/src/desk/merging.tests),
  with the further line `Bo Chan | Kim`. Open the correction of Cy Diaz's card. In another tab,
  merge Midlemarch into Middlemarch, which makes one link. Back in the first tab, add Kim to
  "Loved", and file the card.
- Right: the desk says that a book was left off. README.md has it say so "on the form, and again as
  the card is filed", and the kept entry was never picked.
- Seen: the form's warning goes as Kim is picked, and filing only says "The card is filed." Cy no
  longer loves Middlemarch, and the link is gone. It happens in one tab too, if a half-written
  card's book goes with a stack that's taken back.

**4. A rejected book is a stepping stone again once its stack is taken back and filed again.**
- Input: file one stack, in which three readers love Emma and Kim, and three others love Kim and
  Ulysses. Ask for a path from Emma to Ulysses, and reject Kim. At the desk, take the stack back
  and file it again, as one would to mend a line. Ask for the same path, without "New customer".
- Right: no path. SPEC.md says that rejected books never appear as stepping stones, and this
  customer never brought Kim back.
- Seen: Emma, Kim, Ulysses, and the "Not for me" pile is gone. It needs the bookseller to do this in
  the middle of a visit, so it should be rare.

### For the owner to decide

I saw each of these. README.md allows them or doesn't say, but they could hurt someone.

Pasting can file something other than what was meant:
1. **"gave up" one cell early is filed as loved.** `Bo | Ulysses | gave up` reads it as the author,
   even under the heading `Reader | Title | Verdict`. If the shop's Ulysses has no author, nothing
   is asked or shown, and two such readers helped to make a link. If it has one, the desk only asks
   which book is meant. Should a verdict in the author's cell be a mistake?
2. **"Paula" and "Paul A." become one card,** with both lists, and "Erica" is filed under the box's
   "Eric A." The form for one card warns of this, but the preview doesn't. Should it ask?
3. **A book with no author takes every book of that title.** With an authorless Persuasion in the
   shop, Jane Austen's and Robert Cialdini's both counted as it, with no question. Likewise
   "Saga 1-3" and "Saga 13" by one author are one book.
4. **Tabs can shift a typed line.** After a line that begins with a tab, Enter begins the next with
   one too, so typing Bo Chan, Tab, Emma gave the reader above a book called "Bo Chan". A "|" line
   that's indented with Tab becomes one long title, loved even if it ends in "gave up".
5. **A second heading makes a reader called "Reader",** if it has just Reader and Title. A quoted
   cell that runs over two lines makes a stray reader too. This and 4 show only as odd new books.

Counts and privacy:

6. **One regular can make links alone.** "Jo Lee", "Joanna Lee" and "Jo A. Lee" are three readers,
   with no question. Customers then see that one list, whole, as "3 readers loved both".
7. **One card shows in the counts.** Filing it moved Emma to Kim from 3 readers to 4, and left Emma
   to Ulysses at 3.
8. **The desk stays open in a tab that's left behind,** until its three minutes are up, even after
   "New customer" in another tab. Should leaving the tab lock it?
9. **The code and the cards can be read in the browser's storage,** and putting the page's clock
   forward skips the wait for wrong codes.

Losing or undoing work:

10. **A tab can stay unable to save.** Tab A filed a card while the storage was full. Room was made,
    and tab B filed one. Tab A then couldn't save two more, and all three of its cards went at the
    reload. It warned, and the browser asked, but neither says how to keep them.
11. **What was merged or removed can come back.** After a merge, pasting the same stack offers
    Midlemarch as a new book, on four cards. A correction that was open in another tab brings back
    a merged book, or a card that its reader may have asked to have removed, and doesn't say so.

Wording:

12. **"Every way there goes through a book that you've rejected"** is also said when there's a way
    round that takes five stones.

## 2027-01-08, at f4e2e65

A second look at the same code, where the review above didn't go. I drove the built page in Chromium
with key presses, clicks and the clipboard. Each case starts from a new shop with no books and the
code 4321, unless it says otherwise. I didn't try the findings above again.

These held up:
- About 12,000 random presses and entries, mostly at the desk, in three shops with two tabs each.
  Nothing panicked, no card became unsound, and no name showed outside the desk. In 5,000 more on
  the sample's customer screens, at three widths, no rejected book was on a path, trail or list.
- Escape in one dialog over another, a lock with both open, and double clicks on erasing, filing a
  correction and rejecting. Printing a path in dark mode, and serving the site from a subfolder.
- Names that differ in capitals or accents, in Vietnamese, Polish, Turkish, Greek, Russian and Hebrew.
- Storage that's blocked or cleared, a backup with Windows line ends or a code written into it, 24
  questions about one title on a phone, and a trail in a shop of 800 linked books.

### Bugs, worst first

**1. Undo and redo bring back a refused code, which can be the right one.**
- Input: lock the desk, and type five wrong codes. During the wait, the bookseller types the right
  one, is refused, and leaves that screen showing. Four minutes later, a customer clicks the empty
  field and presses Ctrl+Z, Ctrl+Y, End, Backspace four times, and Enter.
- Right: the field stays empty, and the desk stays locked. The customer never knew the code, and
  SPEC.md says that nobody's list is revealed.
- Seen: the field holds the code twice over, as dots. With half deleted, the desk opens on every
  reader's name and list. A customer can start the wait on purpose, but it takes a bookseller who
  types in spite of the warning. A mistyped code comes back too, and one that opened the desk doesn't.

**2. A character that can't be seen makes one reader two, and so a false link.**
- Input: file a stack in which 김민수 and Bo Chan each love Emma and Kim. Then paste 김민수's lines
  again, with the name in Unicode's decomposed form (NFD), as text from a Mac's file names can be.
- Right: the card is skipped, leaving two readers and no link. It's the same name, and SPEC.md says
  that duplicate cards count once. Both forms of "Nguyễn Thị Hà" do count as one.
- Seen: no question, a third reader and a new link. The card box lists 김민수 twice, with no "Repeat".
  ごとう splits likewise, and so do titles. So does "Ann Orr ❤️" on the form for one card, beside
  "Ann Orr", and customers are then told "3 readers loved both". The plain ❤ is ignored, but the
  emoji is that heart followed by an unseen U+FE0F.

**3. Starting a shop isn't refused when another tab has changed the shop.**
- Input: in the sample, press "Start your own shop". In another tab, file the stack `Ann | Kim`.
  Back in the first tab, fill in the dialog and press "Open the shop".
- Right: it's refused. README.md says of starting, restoring and erasing: "It's refused if another
  tab has changed the shop since the bookseller was asked."
- Seen: the shop starts, and Ann's card goes with the sample's. The harm is small, since the dialog
  says that the shop starts with no cards. README.md may be what needs changing.

### For the owner to decide

I saw each of these. They're numbered on from the twelve above.

13. **A filed stack is still on the clipboard.** After "New customer", Ctrl+V in the customer's
    search showed every name and list that had been pasted. Should filing clear the clipboard, or
    the desk advise it? Until then, copy something else after pasting a stack.
14. **The later of two corrections silently undoes the earlier.** With Bo's card open in two tabs,
    one added Dune and filed it. The other then mended his name, and Dune was gone. A merge or a
    stack is refused when the shop has changed. Should a correction be, when its card has?
15. **A pasted "gave up" can't mend a "loved".** With Bo loving Kim, `Bo Chan | Kim | | gave up`
    previews as one card to file, and he still counts toward Kim's links. That's README.md's rule,
    but the preview doesn't say that the line will change no count.
16. **Enter doesn't prefer the exact title.** Typing It and Enter picked "I, Tituba" though the shop
    had "It", on a card and for a customer. On a card, typing the new title Emma picked Room, by
    Emma Donoghue. The wrong title does show, but a quick typist could file it.
17. **"&" isn't "and".** In the sample, a search for "Jonathan Strange and Mr Norrell" says "No book
    by that name has enough readers yet", though it's on the map. So does "Dune by Frank Herbert".
    Pasting the first, with its author, offers a second entry of the book and asks nothing.
18. **The idle lock may not count time that the device spends asleep.** I could only imitate that,
    by putting the page's clock on eight hours. The desk was still open 15 seconds later.
19. **A flawed shop can break a customer's screen.** I removed a book from the browser's storage by
    hand, leaving it on six cards. The back room warned of it, but a path went through the missing
    book, drawn as "?", and the page threw an error. I found no way to make that flaw at the desk.
