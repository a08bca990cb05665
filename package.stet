stet 56 sha384:658c0ceddce032c2ec93ad0d6c2df790ca35b82e3f3ce2910de0543e517042ed50e513aa28f6096ac7d51be6bb79e9c1

// The sites that the page may load from or send to. It checks each address against this as it runs (stet doc NEEDS, Pages).
limits site
  may connect to self
  // Nothing that works out a verdict, words it or saves it can see the filter.
  only site/src/app, site/src/commands, site/src/controls, site/src/views/dial, site/src/views/picture, site/src/views/stage may use site/src/filter.stet
  // Nor can it ask something that does see the filter.
  nobody may use site/src/app.stet
  only site/src/app may use site/src/views/
  only site/src/app, site/src/views/stage may use site/src/controls.stet
  only site/src/app, site/src/views/help may use site/src/commands.stet
  // The filter, its dial and its tasks can't reach the game at all.
  only site/src/app, site/src/commands, site/src/controls, site/src/views/brief, site/src/views/help, site/src/views/jewel_case, site/src/views/picture, site/src/views/stage, site/src/views/studio, site/src/views/tools may use site/src/game.stet
  only site/src/game, site/src/views/jewel_case may use site/src/jewels.stet
  // The keys and the pointer can both turn the filter and change the line, so app.stet has claims
  // about those.
  only site/src/controls may use site/src/game.press, site/src/game.move, site/src/game.release, site/src/game.cancel
  only site/src/commands, site/src/views/tools may use site/src/game.undo, site/src/game.redo, site/src/game.close, site/src/game.clear, site/src/game.toggle_snip, site/src/game.call_off_snip, site/src/game.back_up, site/src/game.reverse
  only site/src/views/brief, site/src/views/help, site/src/views/jewel_case, site/src/views/studio may use site/src/game.go_to, site/src/game.go_on, site/src/game.go_wild, site/src/game.set_folds, site/src/game.bring_back_best
  only site/src/game may use site/src/jewels.offer
  // A draft can be overwritten or erased, but a jewel can't.
  only site/src/game, site/src/jewels may use Storage
  only site/src/game may use site/src/notebook.Notebook.write, site/src/notebook.Notebook.erase

ui site/
