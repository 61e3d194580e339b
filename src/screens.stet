// The routes that the screens in the shed and the office read.
import time
import server/http { Request, SignedIn }
import server/verbs { Verbs }
import ./board { Board }
import ./state { database }

pub fn add_routes(edit router: http.Router<Text>) {
  router.read("GET /days/:date/board", show_board)
}

fn show_board(_: SignedIn<Text>, request: Request, date: time.Date) -> Board {
  database.read(request, state => Board(date, state.day(date)))
}
