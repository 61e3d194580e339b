// The routes that the screens in the shed and the office read.
import time
import server/http { Request, SignedIn }
import server/updates
import server/verbs { Verbs }
import ./board { Board }
import ./state { database }

pub fn add_routes(edit router: http.Router<Text>) {
  router.read("GET /days/:date/board", show_board)
  router.stream("GET /days/:date/live", watch_board)
}

fn show_board(_: SignedIn<Text>, request: Request, date: time.Date) -> Board {
  database.read(request, state => Board(date, state.day(date)))
}

// A screen reads the whole board at each event, so one that reconnects has nothing to replay.
fn watch_board(caller: SignedIn<Text>, edit out: http.Stream, request: Request, date: time.Date) {
  updates.notify_on_change(
    request,
    caller.id,
    edit out,
    () => some(database.state().revision(date)),
  )
}
