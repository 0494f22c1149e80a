# Character Web Without Spoilers

This is a guide to a serial's characters that shows relationships and secret identities only as far
as the episode you've reached. A fan writes it, and her friends can read it without being spoiled.
It's a web page with no server, written in Stet.

## Try it

Run `stet run --watch`, which needs Node 22.15 or later, and open http://127.0.0.1:8080. The page
opens on *Saltlight*, a made-up serial that you can spoil freely.

1. Press **I've watched more**, type `6`, and press **Set my bookmark**.
2. Type `heron` in **Search the cast**, and press Enter. The Heron is a masked thief, whose
   profile says "The Heron stole a necklace from Isolde Thorne".
3. Move your bookmark to 7 in the same way. The profile now reads "Isolde Thorne" and "Also The
   Heron", and the two are one person in the web.
4. Drag the slider back to episode 4. It reads "Felix Dray" and "Also The Heron", because that's
   what the audience wrongly believed then.

To write a guide, choose **Guides** and then **Start my own guide**. Enter characters,
relationships, disguises, notes and deaths, each with the episode that reveals it. A secret identity
is a character of its own, which a disguise joins to its wearer. Then press **Share** for a link or
a file. Guides are saved only in the browser, so the file is also your backup.

## The rules

### Spoilers

- Nothing from a later episode affects the links, counts, search results or layout. So a false
  belief looks like any other fact until it's corrected, and nothing hints at an ending, a death or
  a mask's second wearer. The order in which things were entered doesn't show either.
- A bookmark moves forward only when the visitor asks, and the slider can't pass it. Every guide but
  the sample starts with everything hidden, even for its author.
- The editor shows someone else's episodes past the bookmark only after a warning. If it opened with
  none, it closes when another tab leaves episodes hidden, unless the guide is still just as this
  tab started it or last edited it.

### Masks, endings and deaths

- Two identities are separate until the reveal. A mask is then joined to its wearer if all the
  wearers that the visitor believes in are one person already, as a single wearer always is.
- Any other mask is shared, and joins nobody. It counts as a person, with its own relationships and
  notes. It has one dotted line to each other person who still wears it, which reads "Owl is worn by
  Ann" and isn't counted as a relationship.
- After its reveal, any fact can end, be proved false, or do both in that order. It then leaves the
  web, the counts and the search. That episode's news and its people's profiles list it with the
  author's words, under "No longer", or once it's false, under "Turned out false" alone.
- An ending never changes who is the same person. An ended disguise reads "Owl was worn by Ann" and
  still makes her a wearer, so a mask that's handed on is shared.
- While a death stands, the person is marked as dead under all the names that the visitor has
  joined, and is otherwise treated like anyone else. A shared mask and its wearers die apart. A
  faked death is one that's proved false, and a return to life is one that ends.

### Finding people

- A search looks in names, descriptions and notes, and lists each person once, under their nearest
  name. A whole name in any capitals comes first, then one with other accents, then parts of names,
  and then the rest, each from A to Z. Enter picks the first.
- **Find a connection to** offers everyone else, and traces the shortest chain of lines that still
  stand. If there's none, it may use ended ones too, and takes the shortest chain with the fewest of
  those. It then says so, and marks them. Nothing proved false is ever a step.
- The picture closes in on a picked person and their neighbors, or on a connection's trail, and
  draws their names large enough to read. A new pick undoes the visitor's own zoom. **Everyone**
  drops the pick, while **Show all**, or **Zoom out** from a close-up, keeps it in the whole web.
- In a window that's at most 500 pixels tall and at least half again as wide, a close-up is
  stretched to use the width, and nobody stands closer than in the whole web. In any other that's
  at most 600 wide, the web is turned on its side.

### Editing

- An edit keeps all the author's other entries, their episodes and the episodes' titles, so a serial
  can't be cut short of any of them. A character's entries go with them only after a question that
  names them and counts the entries.
- A fact can be entered again only for another episode, and then has a line of its own. A name can
  die only once in an episode.
- Undo and Redo are offered only in the editor, and never erase another tab's work. They outlast
  Done, until the tab is closed or reloaded, another guide is opened, or the guide is changed from
  outside this editor.
- The editor saves all of what was entered, or says why it didn't. A text that's too long stays in
  its field, with the limit and its length. An episode's title stays even after Done, until it's
  changed, another guide is opened, or the tab is closed or reloaded.

| Text | Most characters |
|-|-:|
| A character's emoji | 16 |
| A name, or how two people are related | 60 |
| The serial's title, or an episode's | 80 |
| Any other text | 300 |

A character is a Unicode code point. Extra spaces and line breaks are dropped on saving, and never
put a text over its limit. A longer text that a guide has already can stay until it's changed.

### Sharing

- A link is the page's whole address with the guide packed inside, and no name can be read in it.
- A guide that comes in replaces the one with its title only if the visitor agrees, and then keeps
  that bookmark. If several have that title, it's added beside them.
- While a profile or a connection is open outside the editor, Share has an unticked box such as
  **Open on Bo**. A ticked link brings the same guide, and then makes that pick, once for each
  opening and only in that guide. It waits until the friend has met the people it names, and looks
  like a plain link until then.
- A waiting link is forgotten if he reloads, picks someone himself, opens another guide, or brings
  one in. It's also forgotten if any tab changes or removes its guide.
- The link has the name that the sender picked. If she picked Owl and knows that Owl is Ann, the box
  says "Open on Ann", but a friend who doesn't know that yet lands on Owl. So whenever someone at
  either end has several names, Share says which he'll land on, warns that this can give away the
  secret, and says how to send another.

### Damaged saves

- Damage to one saved guide never erases another. Each guide that can be read opens with its
  bookmark, or with everything hidden if the bookmark's number is damaged. That includes guides in a
  damaged save that was put away whole, unless they're on the shelf already.
- The rest is put aside until the visitor asks to discard it. A notice, which shows none of it,
  offers it as a file just as it was saved. If there's no room to put it aside, the save isn't
  overwritten.
- If the browser can't save, the page keeps the changes, warns until a later one is saved, and has
  the browser ask before the tab is closed.

## Limits

Stet's pages are experimental, and this one has been tried only in Chromium.

**Spoilers**

- The page guards against accidents, and not against snooping. A link or a file holds the whole
  guide, and the number of episodes is public.
- It can't tell if the author's own words give something away.
- A link can unmask someone, as when a friend asks who the Heron is and lands on Isolde Thorne.
  Share's warning doesn't stop that, and goes only by the episode shown.
- Undo can bring back episodes that were cut from the serial, with no new warning.

**Writing**

- Episodes are numbered straight through the seasons, up to 2,000.
- Posing as a real character merges the two for good, so enter a separate "False Bo".
- The page can't tell which wearer did what a shared mask did, or which of them died.
- Escape in a form loses what was typed. So does an editor that has to close, as when another tab
  removes the guide, or a link is opened in this one.
- Undo goes back 100 steps. It doesn't restore a bookmark that a shorter serial pulled back.
- A file can have a fact twice in an episode, and both then show. If they're exactly alike, Remove
  takes both rows.
- If two tabs give one episode a title, the later one wins.
- After renaming the person whose profile is open, the panel says "You haven’t met anyone by that
  name."

**The picture**

- On a phone, names can overlap around someone with twenty links, or about seven if it's held
  sideways. Zooming in moves them apart, and makes the words on the lines readable.
- Ten masks cover their wearer's name.
- The wheel, a pinch and the keys don't zoom out of a close-up.
- After Show all, picking the same person doesn't close in.
- A pick in the picture leaves the panel scrolled.
- A very large cast is slow on every load, and on moving the bookmark too. With as many episodes as
  characters, 200 take about 1 second, 500 take 3, and 1,000 take about 30.

**Saving and sharing**

- A link or a file can hold up to 5 MB.
- A misspelled optional field in a file is ignored.
- Escape at "You already have a guide to…" keeps both.
- A reload opens the guide that any tab opened last.
- A tab that couldn't save never saves again once another tab has saved, so save a file from it.
- A browser that's killed can lose its latest saves.
- A guide whose saved `"watched":` loses its colon doesn't open, and is put aside.
- A browser keeps its own copy of Saltlight. Removing every guide brings back the newest.

## What's proved

These hold for every guide. The files are in site/src/rules, unless a folder is given.

**What a visitor is shown**

- He knows exactly the characters he has met, the facts that have been revealed and not yet
  corrected, and the mistakes that have been corrected. He knows no later title or ending, and
  no fact about someone he hasn't met (known.stet).
- Two guides that tell the same story so far give him the same web and layout, however they go on
  and in whatever order they were entered, even when he's looking back (same_story.stet,
  no_spoilers.stet).
- Two names are one person exactly when the rule for masks joins them. Only someone who's said to be
  a mask becomes another's name, and a mask is shared only if he believes that it has had two
  wearers. An ending changes nobody's names (identities.stet, web.stet, same_people.stet).
- His web has each character he has met once. It has exactly one line for each relationship that
  stands, and one from a shared mask to each other person who still wears it, between the right
  people (web.stet, could_know.stet).
- Someone he has met counts as dead exactly when a death stands for one of their joined names
  (deaths.stet).
- A search lists exactly the people who match, once each. If what's typed matches a name and is the
  whole of it, in any capitals, such a name comes first (search.stet).
- Every step of a connection has been revealed and not proved false, and counts as ended exactly
  when it has ended (chain.stet, could_know.stet).

**Bookmarks, links and the warning**

- The episode to show is never past the bookmark. A new guide starts with nothing watched, unless
  it's the sample, and no edit, replacement or removal moves a bookmark forward. A guide that comes
  in is added, or replaces the only one that has its title (shelf.stet).
- A link may steer the friend once at most for each opening, only in the guide that it brought, and
  only once he has met the people it names (landing.stet). The other names that Share is given to
  warn of are exactly the rest of that person's (web.stet).
- Without a yes to "Spoilers ahead", the editor may show a guide only while no episode is hidden, or
  while it's just as this tab started it or last edited it (pass.stet, ../app.stet).

**The author's work**

- An edit does just what it asks, and never puts a repeated fact or death in a guide that had none.
  It's refused exactly when it would use a name twice, repeat a fact, put a fact before its
  characters, leave something past the last episode, remove more or fewer entries than were counted,
  or overwrite what has changed since its form opened (guide.stet).
- A form that's accepted gives a character or a fact the episodes that were typed, and gives either
  of those or the serial all the words, as `tidy` leaves them. A field refuses a text for its length
  exactly when it has been changed and is over the limit (drafts.stet, fact_drafts.stet).
- Undo and Redo change a guide only if it's still just as their tab last saw it (shelf.stet).
- An undamaged save opens just as it is. In a damaged one that's still JSON, the good guides open
  with their bookmarks. Whatever the damage, each guide is opened or listed as unreadable
  (save.stet).
- A save isn't overwritten if the browser refused to put the unreadable part aside, and that part is
  discarded only after a yes (../saving.stet, ../app.stet).

**What's checked in other ways**

- The compiler checks that only saving.stet touches storage, and that what couldn't be read goes
  only to its notice. It checks that the open guide goes whole only to reader/visit.stet, the editor
  and Share, but not what those do with it, or who reads the sample. It also checks that a bookmark
  is set only by answering "How far have you watched?".
- That names are unique, that no fact comes before its characters, and that a fact's episodes are in
  order is checked on every change, and whenever a guide is read in.

**Where the proofs stop**

- They're about the rules. None says what a view draws, that the page hands a rule the right values,
  or that a change reaches the browser's storage or a friend.
- Most say nothing about a call that panics, and they trust Stet's matching of text and its model of
  a page.
- The code and its claims share small helpers that say which names a fact has, whether those have
  been met, and whether a saved text can be read. A slip in one of those could go unnoticed.

## What's only tested

Whatever isn't listed as proved or checked is at most tested. These tests matter most.

- The screen gives nothing away. Two pages are opened on guides with different futures, and compared
  after each step, for the sample and 28 drawn guides (other_futures.tests).
- A connection is found when there is one, is unbroken and shortest, and uses the past only if it
  must. That, the profiles, the news, which name is the real one and the rest of a search's order
  are compared with slow, plain models (rules/chain.tests, rules/model.tests).
- The rows have the right words and lead to the right people, the layout is readable, and a close-up
  fits its screen (reader/).
- The editor closes when it has to, asks before a removal, and has the browser ask before a reload
  would lose what's been typed, though a phone may not. Its forms refuse a blank name, `tidy` drops
  only spaces, and Undo brings back the right version (editor/).
- A link carries the right guide and names, and opens as it's pasted. Share shows its warnings, the
  visitor is asked before a guide is replaced, and older saves, links and files still open
  (sharing/, and the script in test/).
- Whole guides are found in a save that isn't JSON, and the right text is put aside
  (rules/save.tests, damage.tests).

## Working on it

    stet test site/src/reader/timeline.tests    # runs one test file
    stet test --only "the slider looks back"    # runs the tests with those words in their title
    stet prove --thorough                       # proves the claims
    stet test --thorough --scripts              # runs every test, which takes several minutes
    stet release                                # writes site/dist, which works in any folder

Some of the tests need Chromium. The steps that they share are in helpers.tests, twins.tests and
each folder's steps.tests.

In site/src, rules/ has plain types and functions, reader/ is the visitor's side, editor/ is the
author's, and sharing/ moves guides in and out. library.stet has the open guide, and saving.stet
keeps them all in the browser. The reader's views are never given a guide's entries. `Known` cuts
the guide down to one episode, and all that they show is made from that.

The page uses Stet's look, icons, dialogs, menus, tabs, toasts, combobox, uploads, data_table,
zoomable and undo. It leaves out these parts:

- Zoomable's own buttons can't leave a close-up, so the stage draws them.
- `avatar` can't show an emoji or be drawn in an SVG.
- `extra/panes` isn't needed, since the panel goes under the web on a phone, and the web zooms.
- `widgets/shortcuts` and `widgets/tooltips` aren't needed, since each command has its own button.
- `storage.slot` can't be told to wait until a damaged save has been put aside.
