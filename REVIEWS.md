# Reviews

## 2027-01-08, at 0970b0d

I drove the built page in Chromium. Each case below starts from a new shop with no books, unless it
says otherwise.

These held up:
- Six random shops, with every line pasted twice. Links, counts, the order of suggestions, and the
  gentlest path round each rejection all matched a separate model, before and after a merge.
- A double click on the entry to keep doesn't answer the merge's question. A merge outlasts killing
  the browser, and a backup, an erasure and a restore. Empty, cut and doubled backups are refused.
- Markup as a name or a title, and a title of 3,000 letters. Names in Hindi, Thai and Japanese that
  differ by one mark stay apart.
- 5,000 pasted cards over 3,927 books, and 40 long lists that make 189,871 links. The slowest step
  was a preview, at about 4 s, and no customer's step took 2 s (one run each).

### Bugs, worst first

**1. The browser's Back button leads into the unlocked desk.**
- Input: file some cards and stay at the desk. In the same tab, go to another page by its address.
  A minute later, press Back.
- Right: the desk asks for its code. README.md says that it "locks when the bookseller leaves it",
  and that customers use the browser unwatched. SPEC.md says that nobody's list is revealed.
- Seen: the desk is open, with every reader's name and list, and the back room's backup and erasure.
  In a second try I changed the code from there, and the bookseller's own was then refused. After
  four minutes away, the desk was locked.

**2. "Alien³" is taken for "Alien", which makes a false link.** Alan Dean Foster wrote both.
- Input: file the first four lines as a stack, and then the last two.

      Ann | Alien | Alan Dean Foster
      | Emma
      Bo | Alien | Alan Dean Foster
      | Emma

      Cy | Alien³ | Alan Dean Foster
      | Emma

- Right: three books and no link, or at least a question. Only two readers loved Alien and Emma.
  README.md lets titles differ in capitals and punctuation, and ³ is neither.
- Seen: no question and no new book. Cy's card says "Alien", which is linked to Emma by three
  readers. Adding Alien³ by hand is refused with "The shop already has that book."

**3. Picking any book silences the warning that a card has lost one.**
- Input: file the first stack in the merging ticket (`split_stack` in site/src/desk/merging.tests),
  with the further line `Bo Chan | Kim`. Open the correction of Cy Diaz's card. In another tab,
  merge Midlemarch into Middlemarch, which makes one link. Back in the first tab, add Kim to
  "Loved", and file the card.
- Right: the desk says that a book was left off. README.md has it say so "on the form, and again as
  the card is filed", and the kept entry was never picked.
- Seen: the form's warning goes as Kim is picked, and filing only says "The card is filed." Cy no
  longer loves Middlemarch, and the link is gone. It happens in one tab too, if a half-written
  card's book goes with a stack that's taken back.

**4. A rejected book is a stepping stone again once its stack is taken back and filed again.**
- Input: file one stack, in which three readers love Emma and Kim, and three others love Kim and
  Ulysses. Ask for a path from Emma to Ulysses, and reject Kim. At the desk, take the stack back
  and file it again, as one would to mend a line. Ask for the same path, without "New customer".
- Right: no path. SPEC.md says that rejected books never appear as stepping stones, and this
  customer never brought Kim back.
- Seen: Emma, Kim, Ulysses, and the "Not for me" pile is gone. It needs the bookseller to do this in
  the middle of a visit, so it should be rare.

### For the owner to decide

I saw each of these. README.md allows them or doesn't say, but they could hurt someone.

Pasting can file something other than what was meant:
1. **"gave up" one cell early is filed as loved.** `Bo | Ulysses | gave up` reads it as the author,
   even under the heading `Reader | Title | Verdict`. If the shop's Ulysses has no author, nothing
   is asked or shown, and two such readers helped to make a link. If it has one, the desk only asks
   which book is meant. Should a verdict in the author's cell be a mistake?
2. **"Paula" and "Paul A." become one card,** with both lists, and "Erica" is filed under the box's
   "Eric A." The form for one card warns of this, but the preview doesn't. Should it ask?
3. **A book with no author takes every book of that title.** With an authorless Persuasion in the
   shop, Jane Austen's and Robert Cialdini's both counted as it, with no question. Likewise
   "Saga 1-3" and "Saga 13" by one author are one book.
4. **Tabs can shift a typed line.** After a line that begins with a tab, Enter begins the next with
   one too, so typing Bo Chan, Tab, Emma gave the reader above a book called "Bo Chan". A "|" line
   that's indented with Tab becomes one long title, loved even if it ends in "gave up".
5. **A second heading makes a reader called "Reader",** if it has just Reader and Title. A quoted
   cell that runs over two lines makes a stray reader too. This and 4 show only as odd new books.

Counts and privacy:

6. **One regular can make links alone.** "Jo Lee", "Joanna Lee" and "Jo A. Lee" are three readers,
   with no question. Customers then see that one list, whole, as "3 readers loved both".
7. **One card shows in the counts.** Filing it moved Emma to Kim from 3 readers to 4, and left Emma
   to Ulysses at 3.
8. **The desk stays open in a tab that's left behind,** until its three minutes are up, even after
   "New customer" in another tab. Should leaving the tab lock it?
9. **The code and the cards can be read in the browser's storage,** and putting the page's clock
   forward skips the wait for wrong codes.

Losing or undoing work:

10. **A tab can stay unable to save.** Tab A filed a card while the storage was full. Room was made,
    and tab B filed one. Tab A then couldn't save two more, and all three of its cards went at the
    reload. It warned, and the browser asked, but neither says how to keep them.
11. **What was merged or removed can come back.** After a merge, pasting the same stack offers
    Midlemarch as a new book, on four cards. A correction that was open in another tab brings back
    a merged book, or a card that its reader may have asked to have removed, and doesn't say so.

Wording:

12. **"Every way there goes through a book that you've rejected"** is also said when there's a way
    round that takes five stones.
