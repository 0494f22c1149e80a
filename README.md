# Character Web Without Spoilers

A guide to a serial's characters that shows relationships and secret identities only as far as the
episode you've reached. It's a web page with no server, written in Stet. Stet's pages are
experimental, and this one has been tried only in Chromium.

    stet run --watch    # serves it at http://127.0.0.1:8080 (needs Node 22.15 or later)
    stet test           # some page tests need Chromium
    stet prove
    stet release        # writes the site to site/dist, which works in any folder

## Using it

It opens on *Saltlight*, a made-up serial that you can spoil freely.

- **To read a guide,** press **I've watched more** to move your bookmark. Pick anyone in the web, or
  search, and wander from profile to profile. **Find a connection to** traces the shortest chain that
  you could know of. The slider looks back at earlier episodes, and can't pass your bookmark.
- **To write one,** choose **Guides**, then **Start my own guide**. Enter characters, relationships,
  disguises and notes, each with the episode that reveals it and any later one that proves it false.
  A secret identity is a character of its own, which a disguise joins to its wearer.
- **To give it to a friend,** press **Share** for a link or a file. Friends start with everything
  hidden. Guides are saved only in the browser, so the file is also your backup.

## The rules that it keeps

1. Nothing from a later episode affects the links, counts, search results or layout.
2. Two identities stay separate until the reveal, and are one person after it.
3. A false belief looks like any other fact until the episode that corrects it.
4. The order in which things were entered doesn't show to a reader.
5. A bookmark moves forward only when the visitor asks.
6. The editor shows someone else's episodes past the bookmark only after a warning.
7. An edit keeps all the author's other entries, and their episodes.

The reader's views are never given a guide's entries. `Known` (site/src/rules/known.stet) cuts the
guide down to one episode, and the web, the search and the connections are made from that. Each
episode's layout is grown from the one before, so it has no gaps where someone will later stand.

### What's proved

These hold for every guide. The files are in site/src/rules.

- What a visitor knows is exactly the characters he has met, the facts that have been revealed and
  not yet corrected, and the mistakes that have been corrected. It has no later title, and no belief
  or mistake is about someone he hasn't met (known.stet).
- It's the very same if the guide gains a later character or a later fact, if a later title changes,
  or if one of his beliefs is going to turn out false (no_spoilers.stet).
- Two guides that tell the same story so far have the same web and the same layout, however they go
  on and in whatever order they were entered. That holds for a visitor who's looking back, too
  (same_story.stet).
- Two names are one person exactly when a chain of disguises that he believes joins them
  (identities.stet, web.stet).
- His web has one link for each relationship that he believes, between the people who have its two
  names, and no other. Nobody is in it twice, and the people and the masks add up to the characters
  whom he has met (web.stet, no_spoilers.stet).
- A search lists, once each, exactly the people who match by a name, a description or a note that he
  believes, with matches by name first (search.stet).
- Every step of a connection is one of those links (chain.stet).
- The episode that's chosen to be shown is never past the bookmark. A friend's guide starts at 0,
  and no edit, replacement or removal of a guide moves any bookmark forward (shelf.stet).
- A pass to the editor that came with no warning is good only while nothing is hidden, or for the
  guide as its holder last edited it (pass.stet). The other kind is made only after a yes to
  "Spoilers ahead" (../app.stet).
- An edit does just what it asks, and keeps every other entry with its episodes. A character's facts
  go with them, and a dropped episode's title with it. An edit is refused only if it would break a
  guide's rules, repeat a fact, or overwrite an entry that has changed (guide.stet). A character or
  a fact is read from its form with the episodes that were typed (drafts.stet, fact_drafts.stet).

**Where the proofs stop.** Most say nothing about a call that panics, which only tests look for, and
the layout's assume that building a web and a layout returns. The search's takes Stet's own matching
of text as given. The claim in app.stet relies on Stet's experimental model of a page. No proof says
what a view draws, or which values the page hands to these rules.

### What's checked

- The compiler checks that only the library touches storage, and that the open guide goes whole only
  to reader/visit.stet, the editor and the Share dialog (package.stet). That doesn't cover what
  those three do with it, or the sample, which is a constant.
- It checks that a bookmark is set only by the `submit` of "How far have you watched?" (app.stet,
  reader/timeline.stet).
- That names are unique, and that no fact comes before its characters, is checked on every change
  and whenever a guide is read in. It's proved that those checks let through exactly the guides that
  keep to them.

### What's only tested

- That the views draw what those rules give them, and nothing else. Two pages are opened on guides
  with different futures, and compared after each step through the menus, dialogs, profiles and
  searches. That's done for the sample and for 28 guides drawn from seeds, from episode 0 on and
  looking back (app.tests, other_futures.tests).
- The profiles, each episode's news, which name is the real one, the A to Z order of a search, and
  that a connection is unbroken and shortest. These, the counts and the search are compared with
  slow, plain models on generated guides (rules/model.tests, rules/chain.tests).
- That the editor is drawn only while its pass is good, and that the pass is for the right guide and
  follows only that tab's own edits (editor/desk.tests).
- That the layout is readable.
- The editor's forms, Undo, saving, a full store, two tabs at once, sharing, and its 5 MB limit.

## Decisions, and limits

- The number of episodes is public. The author sets it, and it isn't worked out from the entries.
- Episodes are numbered straight through the seasons, up to 2,000.
- It guards against accidents, and not against snooping. A link or a file holds the whole guide, and
  **Edit** shows everything after a warning.
- It can't tell if the author's own words give something away, as in an early description.
- Two disguises for one mask make both wearers one person, unless the first is marked false. For a
  mask that's handed on, use a relationship such as "takes over from".
- A corrected belief leaves the web, and stays in the profile under "Turned out false".
- If a serial is cut short of the bookmark, the bookmark comes back to its end, and stays there if
  the serial grows again, even by Undo.
- An editor that opened with no warning closes if a change in another tab leaves episodes hidden,
  unless the guide is still just as this tab last edited it.
- A link or a file can hold up to 5 MB. If the browser can't save, the page keeps the changes, and
  shows a warning until a later change is saved.
- A guide with 200 characters and 200 episodes takes under a second to open on our test machine.
  The time grows with the episodes and with the square of the cast.

## The code

In site/src, rules/ has plain types and functions, reader/ is the visitor's side, editor/ is the
author's, and sharing/ moves guides in and out. library.stet keeps them in the browser.

The page uses Stet's look, icons, dialogs, menus, tabs, toasts, combobox, uploads, data_table,
zoomable and undo. It leaves out `avatar`, which can't show an emoji or be drawn in an SVG;
`extra/panes`, since the panel goes under the web on a phone, and the web zooms to any room that it
has; and `widgets/shortcuts` and `widgets/tooltips`, since there are few commands and each has its
own button.
