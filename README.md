# Character Web Without Spoilers

A guide to a serial's characters that shows relationships and secret identities only as far as the
episode you've reached. It's a web page with no server, written in Stet. Stet's pages are
experimental, and this one has been tried only in Chromium.

    stet run --watch    # serves it at http://127.0.0.1:8080 (needs Node 22.15 or later)
    stet test           # some page tests need Chromium
    stet prove
    stet release        # writes the site to site/dist, which works in any folder

## Using it

It opens on *Saltlight*, a made-up serial that you can spoil freely.

- **To read a guide,** press **I've watched more** to move your bookmark. Pick anyone in the web, or
  search, and wander from profile to profile. **Find a connection to** traces the shortest chain that
  you could know of. The slider looks back at earlier episodes, and can't pass your bookmark.
- **To write one,** choose **Guides**, then **Start my own guide**. Enter characters, relationships,
  disguises and notes, each with the episode that reveals it and any later one that proves it false.
  A secret identity is a character of its own, which a disguise joins to its wearer.
- **To give it to a friend,** press **Share** for a link or a file. Friends start with everything
  hidden. Guides are saved only in the browser, so the file is also your backup.

## The rules that it keeps

1. Nothing from a later episode affects the links, counts, search results or layout.
2. Two identities stay separate until the reveal, and are one person after it.
3. A false belief looks like any other fact until the episode that corrects it.

The reader's views are never given a guide's entries. `Known` (site/src/rules/known.stet) cuts the
guide down to one episode, and the web, the search and the connections are made from that. Each
episode's layout is grown from the one before, so it has no gaps where someone will later stand.

### What's proved

These hold for every guide. Most say nothing about a call that panics, which only tests look for.

- What a visitor knows is exactly the characters he has met, and the facts that have been revealed
  and not yet corrected. It has no later title or correction, and none of his beliefs is about
  someone he hasn't met (known.stet).
- It's the very same if the guide gains a later character or a later fact, if a later title changes,
  or if one of his beliefs is going to turn out false (no_spoilers.stet).
- Two guides that have looked the same so far have the same layout, even for a visitor who has
  watched further and is looking back (no_spoilers.stet).
- Two names are one person exactly when a chain of disguises that he believes joins them
  (identities.stet, web.stet).
- Every step of a connection is one of the links in his web (chain.stet).
- The episode that's chosen to be shown is never past the bookmark (shelf.stet).

That names are unique, and that no fact comes before its characters, is checked on every change and
whenever a guide is read in. It's proved that no guide gets past those checks without them holding.

### What's only tested

- That the views draw what those rules give them, and nothing else. One test swaps the sample's
  future for a different one at each episode, and compares the words and the picture of both pages.
- Turning beliefs into links, the counts, the search, and that a connection is unbroken and shortest.
  Connections are compared with a slow, plain model on generated guides.
- That the layout is readable, and that the order in which things were entered doesn't show.
- The editor, Undo, saving, two tabs at once, and sharing.

## Decisions, and limits

- The number of episodes is public. The author sets it, and it isn't worked out from the entries.
- Episodes are numbered straight through the seasons, up to 2,000.
- It guards against accidents, and not against snooping. A link or a file holds the whole guide, and
  **Edit** shows everything after a warning.
- It can't tell if the author's own words give something away, as in an early description.
- Two disguises for one mask make both wearers one person, unless the first is marked false. For a
  mask that's handed on, use a relationship such as "takes over from".
- A corrected belief leaves the web, and stays in the profile under "Turned out false".
- A guide with 200 characters and 200 episodes takes under a second to open on our test machine.
  The time grows with the episodes and with the square of the cast.

## The code

In site/src, rules/ has plain types and functions, reader/ is the visitor's side, editor/ is the
author's, and sharing/ moves guides in and out. library.stet keeps them in the browser.

The page uses Stet's look, icons, dialogs, menus, tabs, toasts, combobox, uploads, data_table,
zoomable and undo. It leaves out `avatar`, which can't show an emoji or be drawn in an SVG;
`extra/panes`, since the panel goes under the web on a phone, and the web zooms to any room that it
has; and `widgets/shortcuts` and `widgets/tooltips`, since there are few commands and each has its
own button.
