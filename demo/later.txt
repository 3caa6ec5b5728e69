! Lighthouse, English
menu {
  open = Open a file
  quit = Quit
}
scenes {
  intro [
    answer = The new keeper.
      | I was told you'd be expecting me.
    knock = Who's there?
    welcome = Come in.
  ]
}
