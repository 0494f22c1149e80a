# Reviews

## 2027-01-09, of commit 265a603

One bug was found, and it's serious: no link that the page copies can be opened by a friend.

### What was tried

The site from `stet build` was served from a folder, and driven in Chromium by mouse, keys and
touch, at a desktop's size and a phone's. Apart from what's listed below, these all went right:

- 30 random guides with masks, endings, deaths and corrections. The news, a profile and a connection
  were the same with the future cut out and the entries shuffled. The counts, the dead and the
  connection's length agreed with a model written from the README.
- Links, with the site's address put in front by hand: 14 odd names, the same link twice, Back
  afterward, a full store, and guides that break a rule.
- Double presses and a held Enter, odd episode numbers, titles with slashes, Undo after Done, a
  serial cut short and regrown, a save that's cut off, two tabs, and Show all with sixty people.
- Guides of up to 300 characters, 2,000 facts and 2,000 episodes. No step took over about 4 seconds.

### Bugs

**1. "Copy a link" copies a link with no site in it, so a friend can't open it.**

- **Input:** open the page, press **Share** and **Copy a link**, and paste. It's the same for any
  guide, with or without the "Open on" box ticked.
- **Right answer:** a whole address, such as `https://example.org/fan/#guide=H4sI…` for a page at
  `https://example.org/fan/`. README.md says that the link gives the guide to a friend, and the
  ticket's first case has him open it in a fresh browser.
- **What it did:** it said "Copied.", and the clipboard had `/fan/#guide=H4sI…`, with no `https://`
  and no host. At the top of a site, it's just `/#guide=H4sI…`. A fresh Chromium that was sent
  there answered "Cannot navigate to invalid URL". The sender gets no warning, since Share never
  shows the link. The file still works as a way to share.
- **To see it in a page test,** read `tab.copied()` after the press. Today's tests look only at the
  link's end, from `/#` on.

### For the owner to decide

Each of these was seen. They may be as you want them, but could hurt someone.

1. **A link to an unmasked person can unmask them, and Share doesn't warn.** A friend at episode 3 of
   Saltlight asks who the Heron is. At episode 8, you press the only row in the cast list that says
   "The Heron", and send a ticked link. He lands on Isolde Thorne. The box does read "Open on Isolde
   Thorne", but the note about masks shows only in the safe case, when you picked the mask's name.
2. **A tab that couldn't save never saves again, once another tab has saved.** With the store full,
   add a character. Make room by removing a guide in a second tab, and add another character in the
   first. Neither is saved. The warning stays, and a file is the only way to keep the work.
3. **A reload can change the guide.** Read Bo's profile in one tab, open a link to another guide in a
   second, and reload the first. It now has the other guide, with `?who=Bo` still in its address.
4. **Typing can be lost with no question:** by Escape in a form, or by opening a guide's link in the
   tab that has a half-filled form or episode title. README.md gives only the link and the form.

In four small ways, the page does less than README.md says:

- Undo goes back 100 steps at most, which rule 9 doesn't mention.
- If a file has the very same fact twice, Remove on either row takes both, and not one.
- After **Show all**, picking the same person again from the search doesn't close in.
- Opening a damaged link doesn't make the page forget a link that's still waiting.

## 2027-01-09, a second look, of commit 1b55b2a

Two more bugs were found. Neither spoils a story or loses work. The copied link above still has no
site in it, and is still the worst.

### What was tried

The site from `stet release` was driven in headless Chromium, where the first review hadn't looked.
Apart from what's listed below, these all went right:

- 3,000 random presses, links, reloads and Backs, in two tabs on 15 random shelves. Outside the
  editor, no later name, relationship or note showed. No bookmark moved forward, and no guide went,
  unless that was asked for.
- Storage that's blocked, a frozen tab, Back to a page that another tab had changed meanwhile, and
  addresses with `index.html` or a tracker's query.
- A three-guide save with each character of the middle guide dropped in turn. The other two always
  opened with their bookmarks.
- Files that are empty, cut short or doubled, one with a byte order mark, and four dropped at once.
- Saving 57 of Saltlight's entries unchanged, Remove in a sorted, searched or paged table, a title
  typed through an input method, and searches with accents and curly apostrophes.
- Nine sizes of screen, long words, 16 guides in the menu, and casts of 150, 500 and 1,000.

### Bugs

**1. After an unmasking, typing the mask's whole name can pick someone else.**

- **Input:** Alfred, Winifred, Red and Bo are met in episode 1, which reveals "Bo hunts Red". Episode
  3 reveals "Red is really Winifred". At episode 3, pick Bo, type `Red` in **Find a connection to**,
  and press Enter.
- **Right answer:** Red comes first, and they're 1 step apart, as at episode 2. README.md says that
  a whole name comes first in the search.
- **What it did:** it traced "Bo and Alfred", and said "Nothing that you know of connects them."
  **Search the cast** does the same: it lists Alfred and then Winifred, has no row that says Red, and
  opens Alfred on Enter. In this input, the mask's name is part of its wearer's.

**2. On a phone held sideways, picking someone shrinks the picture instead of closing in.**

- **Input:** Saltlight at episode 10, in a window of 667 by 331 pixels. Pick Wren Ashby, who is
  linked to five people.
- **Right answer:** the picture closes in on those six, with names that can be read. README.md says
  so, and allows names to overlap only at twenty links or more.
- **What it did:** the web shrank to about a quarter of its size, with Wren's token 5 pixels wide
  and most of the stage empty. "Governor Thorne" was printed over "Marina Vale" and "Isolde Thorne",
  and the lines couldn't be made out. At episodes 1 and 10, every pick made the web smaller than
  **Everyone** does, also at 740 by 360, 844 by 340 and 844 by 390. At 390 by 664, none did.

### For the owner to decide

Each of these was seen. They may be as you want them, but could hurt someone.

1. **Posing as a real character merges the two for good.** Enter "Ann is the sister of Bo", "Bo is
   really Ann" from episode 2 until 3, and Bo's death in 5. At 6 there's one person, "Ann, Dead, Also
   Bo". That follows the rules, and a separate "False Bo" would avoid it, but the disguise's form
   doesn't say so.
2. **Pasted text is cut with no warning.** A note that's pasted in keeps its first 300 characters,
   so "She is the killer, or so everyone wrongly thinks" was saved as "She is the killer,". Neither
   the form nor README.md gives the limit.
3. **A very large cast is slow on more than loading.** With 1,000 characters and episodes, the page
   also stops for about 30 seconds on moving the bookmark by one, and on Done after one edit.
4. **Escape at "You already have a guide to…" keeps both.** There's no way to turn the guide down,
   and the two rows under **Guides** can then read exactly alike.
5. **A misspelled field in a hand-edited file is let through.** A fact with `corection` for
   `correction` came in with no complaint.

Four small things:

- Scroll down a profile, and pick someone else in the picture. The panel stays scrolled, so the new
  profile opens partway down, with its heading out of view.
- Rename the person whose profile is open, and press Done. The panel says "You haven’t met anyone by
  that name."
- If a save loses a quote or the colon of one `"watched":`, that guide doesn't open, though it's
  whole and README.md says that it will. The notice of damage does show.
- With ten masks on one person, the masks cover each other and the wearer's name.
