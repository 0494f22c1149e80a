# Character Web Without Spoilers

A guide to a serial's characters that shows relationships and secret identities only as far as the
episode you've reached. It's a web page with no server, written in Stet. Stet's pages are
experimental, and this one has been tried only in Chromium.

    stet run --watch    # serves it at http://127.0.0.1:8080 (needs Node 22.15 or later)
    stet test --scripts # some page tests and the script need Chromium
    stet prove
    stet release        # writes the site to site/dist, which works in any folder

## Using it

It opens on *Saltlight*, a made-up serial that you can spoil freely.

- **To read a guide,** press **I've watched more** to move your bookmark. Pick anyone in the web, or
  search, and wander from profile to profile. **Find a connection to** traces the shortest chain that
  you could know of. The slider looks back at earlier episodes, and can't pass your bookmark.
- **To write one,** choose **Guides**, then **Start my own guide**. Enter characters, relationships,
  disguises, notes and deaths, each with the episode that reveals it, and any later ones that end it
  or prove it false. A secret identity is a character of its own, which a disguise joins to its
  wearer. You set your own bookmark as any reader does, so you can write about a serial that you
  haven't finished.
- **To give it to a friend,** press **Share** for a link or a file. The link begins with the page's
  whole address, wherever the site is kept. Friends start with everything hidden. Guides are saved
  only in the browser, so the file is also your backup.
- **To send a friend straight to someone,** open that profile or connection, press **Share**, tick
  **Open on Bo** (or **Open on Ann and Cy**), and press **Copy a link**.

## The rules that it keeps

1. Nothing from a later episode affects the links, counts, search results or layout.
2. Two identities stay separate until the reveal, and are one person after it, unless the mask is
   shared. Wearing the same mask never makes two people one.
3. A false belief looks like any other fact until the episode that corrects it.
4. The order in which things were entered doesn't show to a reader.
5. A bookmark moves forward only when the visitor asks.
6. The editor shows someone else's episodes past the bookmark only after a warning.
7. An edit keeps all the author's other entries, their episodes, and the episodes' titles. A
   character's entries go with them only after a question that names them and counts the entries.
8. Undo never erases another tab's work, and a guide that comes in replaces only the one that the
   visitor was asked about.
9. Undo and Redo are offered only in the editor, for 100 steps. They outlast Done, until the tab is
   closed or reloaded, another guide is opened, or the guide is changed from outside this tab's editor.
10. Damage to one saved guide never erases another, and what couldn't be read is erased only when
    the visitor asks.
11. Before its episode, nothing shows that something will end or that someone will die. A faked
    death looks like a real one until it's corrected.
12. An ending never changes who is the same person.
13. A death marks only the person whom the visitor knows by that name.
14. A link brings the same guide, whether or not it opens on someone.
15. Each opening of a link steers the friend once at most, and only in the guide that it brought.
16. The editor saves all of what was entered, or says why it didn't.

The reader's views are never given a guide's entries. `Known` (site/src/rules/known.stet) cuts the
guide down to one episode, and the web, the search and the connections are made from that. Each
episode's layout is grown from the one before, so it has no gaps where someone will later stand.

### Shared masks

One rule applies to the disguises that the visitor believes at the episode shown, so nothing shows
that a mask is shared before its second wearer is revealed.

- A mask with one wearer is joined to that wearer. So is a mask whose wearers are all one person
  already, by other disguises that join.
- Any other mask is shared, and its disguises join nobody. It stands by itself in the web, with its
  own relationships and notes, and counts as a person and not as unmasked.
- A shared mask has one dotted line to each other person who still wears it. That isn't counted as a
  relationship, but can be a step in a connection. There, in both profiles and in the news, it reads
  "Owl is worn by Ann".

The page can't tell which wearer did what the mask did.

### Endings

Any relationship, disguise, note or death can end, after its reveal and before any episode that
proves it false. What starts again is entered again. From the episode in which it ends:

- It's under "No longer" in its people's profiles and in that episode's news, with the author's
  words and "From episode 1 until 3". Once proved false, it's under "Turned out false" alone.
- A relationship leaves the web and the counts, and a note is no longer searched.
- A disguise reads "Owl was worn by Ann". It still counts in deciding who is joined and which masks
  are shared, so a mask that's handed on stands by itself.

A connection uses what still stands. Only if that finds nothing, it takes the shortest chain that
may also use ended relationships and a shared mask's ended disguises, and of those, one with the
fewest ended steps. It then says that it goes through the past, and marks each ended step, in the
list and in the picture. Nothing proved false is ever a step.

### Deaths

A death reads "Ann is dead", under "Deaths" in the profile and in that episode's news, with any
words on how, which aren't searched. It can be proved false, like a faked death, or end, like a
return to life, and then reads "Ann was dead". A name can die only once in an episode, whatever the
words.

While a death stands, whoever goes by that name is marked as dead in the web, the cast list, search
results and the profile. The dead keep their place and their relationships, and are counted, found
and connected like anyone else.

The mark covers all of a person's names, once they're joined. A shared mask's death marks none of
its wearers, and theirs doesn't mark the mask. The page can't tell which wearer died, so enter that
death too.

### The search

Each person is listed once, under the name that's nearest to what was typed. The whole of any of a
person's names comes first, in any capitals, and is the name that Enter picks. So once Red is known
to be Winifred, `red` gives "Red, Really Winifred" before Alfred. A whole name with other accents
comes next, then parts of names, and then descriptions and notes, each from A to Z. **Find a
connection to** leaves out the person whose profile it's in, under all of their names.

### The picture

The picked person's name is always drawn. The picture closes in on that person and those linked to
them, or on a connection's trail, and **Everyone** shows the whole web again. If those people are
far apart, their names are drawn larger, so that they can still be read. Picking someone else, or
Everyone, also undoes the visitor's own zoom.

On a phone held sideways, a close-up is stretched to use the width, and no two people stand closer
than under Everyone. A window counts as sideways if it's at most 500 pixels tall, and at least half
again as wide.

From a close-up, **Show all** shows the whole web with that person or trail still picked. So does
**Zoom out**, once the visitor's own zoom is used up. Picking someone else closes in again.

### Links that open on someone

Share has the box while a profile or a connection is open, but not in the editor, and it starts
unticked. The link brings the guide in as any other does, and then picks that person or connection
for the friend, once. The sender may have watched more than he has, so rules 1 and 2 come first:

- He lands only once he has met that person, or both ends of a connection. Until then the page and
  its address are just as they'd be after an unticked link. No name can be read in the link, either.
- The link has the name that the sender picked. If she picked Owl and knows that Owl is Ann, the box
  says "Open on Ann", but a friend who doesn't know that yet lands on Owl.
- If the link can open on someone who has several names at the episode shown, Share says which name
  he'll land on. It names the others, warns that this gives away the secret if he asked about one of
  those, and says how to send that name instead. That goes for whichever name she picked, and for
  each end of a connection, ticked or not. Someone with one name gets no warning.

A link that's still waiting is forgotten if he reloads, picks someone himself, opens another guide,
link or file that can be read, or if the guide is changed or removed, in any tab.

### Long texts

No field cuts what's typed or pasted. If it's too long, the field keeps it, nothing is saved, and
the editor gives the limit and the text's length.

| Text | Most characters |
|-|-:|
| A character's emoji | 16 |
| A name, or how two people are related | 60 |
| The serial's title, or an episode's | 80 |
| A description, a note, how someone died, what happens at an ending, or what we learn instead | 300 |

- A character is a Unicode code point, so most emoji count as one, and a flag or a family as more.
- Extra spaces and line breaks are dropped on saving, and never put a text over its limit.
- An episode's title shows the reason under its field. It stays there, even after Done, until it's
  changed, another guide is opened, or the tab is closed or reloaded.
- A guide that has longer texts, as a file might, still opens. Each can stay until it's changed.

### Damaged saves

Every saved guide that can be read opens, with its bookmark. The rest is put aside, and a notice
offers to save it as a file or, after asking, to discard it. The notice shows none of it, and stays
until it's discarded. If the browser has no room to put it aside, the save isn't overwritten, and
the page warns that it couldn't save.

- The file has each damaged text just as it was saved, one after another. That's the damaged guide
  alone, or the whole save if it's cut off or isn't JSON. Whole guides in such a save still open,
  except as the limits say.
- A guide whose bookmark has a damaged number opens with everything hidden.
- An earlier version of the page moved a damaged save out of sight, good guides and all. Those come
  back under **Guides**, unless the very same guide is there already, and the rest is in the notice.

### What's proved

These hold for every guide, within the limits given after the lists. The files are in
site/src/rules.

**What a visitor is shown**

- He knows exactly the characters he has met, the facts that have been revealed and not yet
  corrected, and the mistakes that have been corrected. He knows no later title or ending, and no
  fact or mistake about someone he hasn't met (known.stet).
- What he knows stays the same if the guide gains a later character or fact, such as a death, if a
  later title changes, or if something he believes is going to end or turn out false
  (no_spoilers.stet).
- Two guides that tell the same story so far have the same web and the same layout, however they go
  on and in whatever order they were entered. That holds when he's looking back, too
  (same_story.stet).
- Two names are one person exactly when disguises join them, directly or through other names, by the
  rule under "Shared masks". Someone who isn't said to be a mask never becomes another person's
  other name. A mask is shared only while he believes that it has had two wearers (identities.stet,
  web.stet).
- An ending never changes who is the same person, or which name is the real one (same_people.stet).
- His web has one line for each relationship that he believes and that hasn't ended, between the
  right two people, and one from each shared mask to each other person who still wears it. It has no
  others. Every character he has met is in it once, as a person or as someone's mask (web.stet,
  no_spoilers.stet).
- A character he has met counts as dead exactly when a death stands for their name, or for one
  that's joined to it. Nobody else does (deaths.stet).
- A search lists, once each, exactly the people who match by a name, a description, or a note that
  he believes and that hasn't ended (search.stet). If what's typed matches a name and is the
  whole of it, in any capitals, the first match is by such a name, whoever wears it. The rest of
  their order is only tested.
- Every step of a connection has been revealed and not proved false, and counts as ended exactly
  when it has ended (chain.stet, no_spoilers.stet). The rest is only tested: that a connection is
  found when there is one, joins the two people, is shortest, and uses the past only if it must.

**Bookmarks, links and the warning**

- The episode to show is never past the bookmark. A new guide starts with nothing watched, unless
  it's the sample. Editing, replacing or removing a guide never moves a bookmark forward
  (shelf.stet).
- A new guide that comes in is added to the others, or replaces the only one that has its title
  (shelf.stet). That the visitor is asked first is only tested.
- A link that opens on someone may steer the friend once at most each time he opens it, only in the
  guide that it brought, and only once he has met the people it names (landing.stet). That the page
  follows this rule, and that the link carries the right guide and names, is only tested.
- The other names that Share is given to warn of are exactly the rest of that person's names in the
  sender's web (web.stet). That it shows them, for each end of the link, is only tested
  (../sharing/warnings.tests).
- Without a yes to "Spoilers ahead", the editor may show a guide only while no episode is hidden, or
  while it's just as this tab started it or last edited it (pass.stet, ../app.stet). That the editor
  closes otherwise is only tested.

**The author's work**

- An edit does just what it asks. It keeps every other entry with its episodes, and every other
  episode's title. Removing a character removes the facts about them (guide.stet).
- If a guide has no fact twice in an episode, and no name that dies twice in one, no edit changes
  that (guide.stet).
- An edit is refused exactly when it would do one of these (guide.stet). The forms refuse more, such
  as a blank name, and that's only tested.
  - Use a name twice, repeat a fact, or put a fact before its characters.
  - Leave an entry, an ending, a correction or an episode's title past the serial's last episode.
  - Remove a character with more or fewer entries than the editor counted.
  - Overwrite a character, a fact, or the serial's title or length that has changed since its form
    opened.
- A form that's accepted gives a character or a fact the episodes that were typed. It gives a
  character, a fact or the serial all the words that were typed, as `tidy` leaves them. A field
  refuses a text for its length exactly when it has been changed and is over that field's limit
  (drafts.stet, fact_drafts.stet). That `tidy` drops only spaces is only tested.
- Undo and Redo change a guide only if it's still just as their tab last saw it (shelf.stet). That
  they bring back the right version is only tested.
- An undamaged save opens just as it is. If some guides in it are damaged, and it's still JSON, the
  others open with their bookmarks. Whatever the damage, each guide is either opened or listed as
  unreadable (save.stet).
- The page doesn't overwrite a save if the browser refused to put the unreadable part aside
  (../saving.stet), and discards that part only after a yes (../app.stet). That the right text is
  put aside is only tested.

**Where the proofs stop**

- They're about the rules, and not the screen. None says what a view draws, or that the page hands
  a rule the right values.
- None says that a change reaches the browser's storage, or that a link or a file reaches a friend.
- Most say nothing about a call that panics, which only tests look for.
- They trust Stet's matching of text, and its experimental model of a page.
- The code and its claims share small helpers that say which names a fact has, whether those have
  been met, and whether a saved text can be read. A slip in one of those could go unnoticed.

### What's checked

- The compiler checks that only saving.stet touches storage, that what couldn't be read goes only to
  its notice, and that the open guide goes whole only to reader/visit.stet, the editor and the Share
  dialog (package.stet). That doesn't cover what those do with it, or the sample, which is a
  constant.
- It checks that a bookmark is set only by the `submit` of "How far have you watched?" (app.stet,
  reader/timeline.stet). Where one starts, and how an edit can pull it back, is proved above.
- That names are unique, and that no fact comes before its characters, is checked on every change
  and whenever a guide is read in. It's proved that those checks let through exactly the guides that
  keep to them.
- That an ending comes after its reveal and before its correction is checked whenever a fact is made
  or read in (rules/entries.stet).

### What's only tested

- That the views draw what those rules give them, and nothing else. Two pages are opened on guides
  with different futures, and compared after each step through the menus, dialogs, profiles and
  searches. That's done for the sample and for 28 guides drawn from seeds, from episode 0 on and
  looking back (app.tests, other_futures.tests).
- The profiles, each episode's news, which name is the real one, the A to Z order of a search, and
  that a connection is unbroken and shortest. These, the counts, the dead and the search are
  compared with slow, plain models on generated guides (rules/model.tests, rules/chain.tests).
- The wording and the marks for endings and deaths, and that a death moves nobody (endings.tests,
  deaths.tests, rules/layout.tests). That an earlier version's save, link and file still open
  (sharing/inbox.tests).
- That the editor is drawn only while its pass is good, and that the pass is for the right guide and
  follows only that tab's own edits (editor/desk.tests).
- That a whole name is always a match, and comes first in the search and in the editor's lists, on
  generated casts. That the search's list shows every match, and that Enter picks the first.
- That Remove asks just when a character has entries, and gives their number. That a double press on
  it takes one entry, and that the browser asks before a reload would lose what's been typed
  (editor/editor.tests). A phone may not ask.
- That every field holds all that's pasted and has the limit given above, and what becomes of an
  episode's title that's too long (editor/lengths.tests).
- How long Undo and Redo last, against a plain model (editor/undo.tests).
- Finding whole guides in a save that isn't JSON (rules/save.tests). That what's put aside is the
  damaged text, that it lasts, that a discard takes only what it asked about, and that guides come
  back from an earlier version's damaged save (damage.tests).
- That the layout is readable, and that a picked name is drawn. That a close-up has its names in
  view at 12 pixels or more, on four sizes of screen, and that Show all and Zoom out leave it with
  the pick kept. That on four sizes of phone held sideways, a pick moves nobody closer, and its
  names don't overlap (reader/stage.tests).
- That a link brings the same guide with the box ticked, is refused if it's cut short, looks like a
  plain one while it waits, and doesn't lead from a mask to its wearer early
  (sharing/share_dialog.tests).
- That a copied link is the page's whole address, and opens in a fresh browser just as it's pasted,
  from the top of a site or from a folder (test/link_from_a_folder.mjs).
- The editor's forms, saving, a full store, two tabs at once, sharing, and its 5 MB limit.

## Decisions, and limits

**Spoilers**

- The number of episodes is public. The author sets it, and it isn't worked out from the entries.
- It guards against accidents, and not against snooping. A link or a file holds the whole guide, and
  **Edit** shows everything after a warning.
- It can't tell if the author's own words give something away, as in an early description.
- A link can unmask someone, since the page can't know what the friend asked. If he asks who the
  Heron is, and the link opens on Isolde Thorne, the secret is out. Share warns of this, but doesn't
  stop it. It goes only by the episode shown, so it says nothing of a later unmasking, even to a
  sender who's looking back from past it. Nor does it warn of a shared mask, which stands by itself.

**Writing**

- Episodes are numbered straight through the seasons, up to 2,000.
- Posing as a real character merges the two for good, so enter a separate "False Bo".
- A fact can be entered again for another episode, and then has a line of its own. A guide that
  already has one twice in an episode is still read, and shows both. If the two are exactly alike,
  Remove takes both rows.
- A serial can't be cut short of an entry, an ending or an episode's title. If two tabs give one
  episode a title, the later one wins.
- An editor that opened with no warning closes if a change in another tab leaves episodes hidden,
  unless the guide is still just as this tab started it or last edited it.
- Escape in a form loses what was typed. So does an editor that has to close: if another tab hides
  episodes again or removes the guide, or if a guide's link is opened in the same tab.
- Undo goes back 100 steps.
- Undo can bring back episodes that were cut from the serial, with no new warning. It only shows
  what this tab's editor has shown before.
- Undo doesn't move a bookmark forward again. If a serial is cut short of the bookmark, the bookmark
  comes back to its end, and stays there if the serial grows.
- After renaming the person whose profile is open, the panel says "You haven’t met anyone by that
  name."

**Reading**

- A corrected belief leaves the web, and stays in the profile under "Turned out false".
- A death keeps its words on how when it moves to "No longer" or "Turned out false".
- Around someone with twenty links or more, or on a trail as long, some names can overlap on a
  phone. Sideways, that can begin at about seven. Zooming in moves them apart, and makes the words
  on the lines large enough to read. The close-up works out its room from the window's size, so a
  change to the stage's size or its buttons in the styles needs one in reader/stage.stet.
- Ten masks cover their wearer's name.
- Only the buttons leave a close-up for the whole web. The wheel, a pinch and the keys stop at the
  close-up. After Show all, picking the same person doesn't close in.
- A pick in the picture leaves the panel scrolled.
- A cast of many hundreds is slow on every load, and on moving the bookmark too. With as many
  episodes as characters, all watched, 200 take about 1 second on our test machine, 500 take 3, and
  1,000 take 27.

**Saving and sharing**

- A guide that comes in can replace the one with its title, and keeps that one's bookmark. If
  several have that title, it's added beside them. Escape at "You already have a guide to…" keeps
  both.
- A link or a file can hold up to 5 MB. A misspelled optional field in a file is ignored.
- If the browser can't save, the page keeps the changes, shows a warning until a later change is
  saved, and has the browser ask before the tab is closed. That tab never saves again once another
  tab has saved, so save a file.
- A browser that's killed can lose its latest saves.
- A reload opens the guide that any tab opened last.
- A guide whose saved `"watched":` loses its colon doesn't open.
- A tab that's still running a page from before links could open on someone calls such a link
  damaged, until it's reloaded.
- A browser that has saved Saltlight keeps its own copy, which may be from before it had an ending
  and a death. Removing every guide brings back the newest.

## The code

In site/src, rules/ has plain types and functions, reader/ is the visitor's side, editor/ is the
author's, and sharing/ moves guides in and out. library.stet has the open guide, and saving.stet
keeps them all in the browser.

The page uses Stet's look, icons, dialogs, menus, tabs, toasts, combobox, uploads, data_table,
zoomable and undo. Zoomable's buttons are drawn by the stage, so that they can leave a close-up. It
leaves out `avatar`, which can't show an emoji or be drawn in an SVG; `extra/panes`, since the panel
goes under the web on a phone, and the web zooms to any room that it has; and `widgets/shortcuts`
and `widgets/tooltips`, since there are few commands and each has its own button. It leaves out
`storage.slot` too, which can't be told to wait until a damaged save has been put aside.
