fn key_of(command: Command<Action>) -> KeyEvent {
  KeyEvent { key: if command.keys == "space" { " " } else { command.keys } }
}

fn action_of(key: KeyEvent) -> Action? {
  var listener = Listener()
  action_for(edit listener, key)
}

test "each command runs when its key goes down, and not again while it's held" {
  for command in commands {
    expect action_of(key_of(command)) == command.id
    expect action_of(KeyEvent { ..key_of(command), repeat: true }) is none
  }
}
