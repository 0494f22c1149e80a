stet 56 sha384:658c0ceddce032c2ec93ad0d6c2df790ca35b82e3f3ce2910de0543e517042ed50e513aa28f6096ac7d51be6bb79e9c1

// The sites that the page may load from or send to. It checks each address against this as it runs (stet doc NEEDS, Pages).
limits site
  may connect to self

  // A saved guide reaches three places whole: the module that cuts it down for the reader, the
  // editor, and the dialog that packs it for a friend. The editor's `desk.guide` is `internal`.
  only site/src/saving may use Storage
  only site/src/library may use site/src/saving.stet
  only site/src/reader/visit, site/src/editor/desk, site/src/sharing/share_dialog may use site/src/library.book
  only site/src/editor/desk may use site/src/library.change, site/src/library.restore, site/src/rules/pass.stet

  // What couldn't be read reaches only the notice that offers it as a file.
  only site/src/unread_notice may use site/src/library.unread

  // So the reader's views have nothing but reader/visit, whatever is added to these later.
  only site/src/app, site/src/top_bar, site/src/guide_menu, site/src/switching, site/src/unread_notice, site/src/editor/, site/src/sharing/, site/src/reader/visit may use site/src/library.stet
  only site/src/app, site/src/top_bar, site/src/guide_menu, site/src/switching, site/src/editor/ may use site/src/editor/

ui site/
