! Lighthouse, English
scenes {
  # Played once, at the door.
  intro [
    knock = Who's there?
    answer = The new keeper.
      | I was told you'd be expecting me.
  ]
}
menu {
  quit = Quit
  # Keep this short.
  open = Open {file}
  quit = Leave
}
