// Writes that a deletion can undo. The store answers a request that repeats an idempotency key with
// its first reply, which may no longer be true.
import server/http { Request, Response }
import server/saved_state
import ./state { database, State }
import ./writer { Writer }

// Like `database.write`, but a repeat is skipped only while `is_stored`. Otherwise it's handled as
// if it had no key.
pub fn write(
  request: Request,
  writer: Writer,
  is_stored: pure fn(State) -> Bool,
  save: saved_state.Edit<State, Response>,
) -> Response {
  reply = database.write(request, writer.caller, save)
  if not reply.is_repeat { return reply }

  // The test is part of the change, so that no correction can come between the two.
  again = database.change(writer.caller, (state, tx) => {
    if is_stored(state) { none } else { some(save(edit state, edit tx)) }
  })

  again else reply
}
