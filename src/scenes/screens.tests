// The live stream, which tells a screen when to read the board.
import server/scenarios { kill, start }
import ./helpers/requests {
  add_shearer, count_out, manager, next_board, open_screen, reader, recount, set_marks, summary,
  today, tomorrow,
}
import ./helpers/server { with_server }

with scenarios

test "every screen is told to read the board at once, and again after each entry" {
  with_server(() => {
    screens = [open_screen(), open_screen(client: manager())]
    for screen in screens { expect summary(next_board(screen)) == "" }

    boards = [
      "1 Tama 0",
      "1 Tama 0, 2 Bruce 0",
      "1 Tama 50, 2 Bruce 0",
      "1 Tama 50, 2 Bruce 49",
      "1 Tama 50, 2 Bruce 50",
      "1 Bruce 50, 2 Tama 50",
    ]
    for step, expected in boards {
      _ = match step {
        0 => add_shearer(1, "Tama")
        1 => add_shearer(2, "Bruce")
        2 => count_out(1, 1, 50)
        3 => count_out(2, 1, 49)
        4 => recount(2, 1, 50)
        else => set_marks(1, 1)
      }

      for screen in screens { expect summary(next_board(screen)) == expected }
    }
  })
}

test "a screen hears nothing of a refused entry or of another day" {
  with_server(() => {
    screen = open_screen()
    _ = screen.next(1s)
    _ = count_out(1, 1, 50)
    _ = add_shearer(1, "Tama", tomorrow)
    expect screen.read_for(1m).is_empty()
  })
}

test "a screen that reconnects after a crash gets what it missed" {
  with_server(() => {
    _ = add_shearer(1, "Tama")
    screen = open_screen()
    expect summary(next_board(screen)) == "1 Tama 0"
    kill()
    _ = screen.wait_for_close(1s)
    start([])
    _ = count_out(1, 1, 50)
    expect summary(next_board(open_screen())) == "1 Tama 50"
  })
}

test "one name may have 100 streams open, which doesn't shut out another" {
  with_server(() => {
    screens = List.filled_by(100, _ => open_screen())
    for screen in screens { expect screen.next(500ms).header("event") == "changed" }
    expect reader().get("{today}/live").status() == 429
    expect open_screen(client: manager()).next(500ms).header("event") == "changed"

    _ = add_shearer(1, "Tama")
    for screen in screens { expect summary(next_board(screen)) == "1 Tama 0" }
  })
}
