// The routes that the screens in the shed and the office read.
import json
import sse
import time
import server/http { Request, SignedIn }
import server/rules
import server/updates
import server/verbs { Verbs }
import ./board { Board }
import ./state { database }

pub fn add_routes(edit router: http.Router<Text>) {
  router.read("GET /days/:date/board", show_board)
  router.stream("GET /days/:date/live", stream_board)
}

fn show_board(_: SignedIn<Text>, request: Request, date: time.Date) -> Board {
  database.read(request, state => Board(date, state.day(date)))
}

// Each event is the whole board, so a screen that reconnects or falls behind has nothing to replay.
fn stream_board(caller: SignedIn<Text>, edit out: http.Stream, request: Request, date: time.Date) {
  nothing_sent: Int? = none
  updates.stream(
    request,
    rules.caller(caller),
    updates.Options {},
    edit out,
    nothing_sent,
    () => (database.state(), database.members()),
    (state, sent_revision, events) => {
      revision = state.revision(date)
      if sent_revision != some(revision) {
        events.push(sse.Event { name: "board", data: json.encode(Board(date, state.day(date))) })
        sent_revision = revision
      }

      :wait
    },
  )
}
