# Reviews

## 2027-01-09, of commit 265a603

One bug was found, and it's serious: no link that the page copies can be opened by a friend.

### What was tried

The site from `stet build` was served from a folder, and driven in Chromium by mouse, keys and
touch, at a desktop's size and a phone's. Apart from what's listed below, these all went right:

- 30 random guides with masks, endings, deaths and corrections. The news, a profile and a connection
  were the same with the future cut out and the entries shuffled. The counts, the dead and the
  connection's length agreed with a model written from the README.
- Links, with the site's address put in front by hand: 14 odd names, the same link twice, Back
  afterward, a full store, and guides that break a rule.
- Double presses and a held Enter, odd episode numbers, titles with slashes, Undo after Done, a
  serial cut short and regrown, a save that's cut off, two tabs, and Show all with sixty people.
- Guides of up to 300 characters, 2,000 facts and 2,000 episodes. No step took over about 4 seconds.

### Bugs

**1. "Copy a link" copies a link with no site in it, so a friend can't open it.**

- **Input:** open the page, press **Share** and **Copy a link**, and paste. It's the same for any
  guide, with or without the "Open on" box ticked.
- **Right answer:** a whole address, such as `https://example.org/fan/#guide=H4sI…` for a page at
  `https://example.org/fan/`. README.md says that the link gives the guide to a friend, and the
  ticket's first case has him open it in a fresh browser.
- **What it did:** it said "Copied.", and the clipboard had `/fan/#guide=H4sI…`, with no `https://`
  and no host. At the top of a site, it's just `/#guide=H4sI…`. A fresh Chromium that was sent
  there answered "Cannot navigate to invalid URL". The sender gets no warning, since Share never
  shows the link. The file still works as a way to share.
- **To see it in a page test,** read `tab.copied()` after the press. Today's tests look only at the
  link's end, from `/#` on.

### For the owner to decide

Each of these was seen. They may be as you want them, but could hurt someone.

1. **A link to an unmasked person can unmask them, and Share doesn't warn.** A friend at episode 3 of
   Saltlight asks who the Heron is. At episode 8, you press the only row in the cast list that says
   "The Heron", and send a ticked link. He lands on Isolde Thorne. The box does read "Open on Isolde
   Thorne", but the note about masks shows only in the safe case, when you picked the mask's name.
2. **A tab that couldn't save never saves again, once another tab has saved.** With the store full,
   add a character. Make room by removing a guide in a second tab, and add another character in the
   first. Neither is saved. The warning stays, and a file is the only way to keep the work.
3. **A reload can change the guide.** Read Bo's profile in one tab, open a link to another guide in a
   second, and reload the first. It now has the other guide, with `?who=Bo` still in its address.
4. **Typing can be lost with no question:** by Escape in a form, or by opening a guide's link in the
   tab that has a half-filled form or episode title. README.md gives only the link and the form.

In four small ways, the page does less than README.md says:

- Undo goes back 100 steps at most, which rule 9 doesn't mention.
- If a file has the very same fact twice, Remove on either row takes both, and not one.
- After **Show all**, picking the same person again from the search doesn't close in.
- Opening a damaged link doesn't make the page forget a link that's still waiting.
