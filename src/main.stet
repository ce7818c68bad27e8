// A service that turns weather forecasts into regional heating demand, and explains how that
// changed from one model run to the next. NOTES.md has the rules that must always hold.

import cores
import error
import json
import settings
import system
import server/auth
import server/config
import server/http
import server/saved_state
import ./observation_routes
import ./parameters
import ./region_routes
import ./report_routes
import ./run_routes
import ./state { database }
import ./temperature_routes
import ./writer { writer_role }

fn add_routes(edit router: http.Router<Text>) {
  region_routes.add_routes(edit router)
  run_routes.add_routes(edit router)
  temperature_routes.add_routes(edit router)
  observation_routes.add_routes(edit router)
  report_routes.add_routes(edit router)
  router.health("/healthz", () => true)
}

fn sign_in(
  request: http.SignInRequest,
  writers: config.Tokens,
  readers: config.Tokens,
) -> auth.SignIn<Text> {
  if auth.verify_token(request.bearer(), writers) is some(writer) {
    return auth.by_proof(writer, writer_role)
  }

  auth.by_token(request.bearer(), readers)
}

// A failure's own message is logged, so one that quotes a feed has a sentence for the reply alone,
// whose values are filled in here. `old_observation` in observation_routes.stet makes one of those.
fn error_reply(request: http.Request, failure: error.Error) -> http.Response {
  (sentence, values) = failure.sentence() else return http.coded_errors(request, failure)
  var message = sentence
  for (name, value) in values { message = message.replace("\{{name}}", value) }
  body = json.object().put("error", http.error_code(request, failure)).put("message", message)
  http.json(failure.status, body.finish())
}

fn main() {
  system.private_file_modes()
  host = settings.host("HOST") else "127.0.0.1"
  port = settings.port("PORT") else 8080
  writers = config.tokens_from_env("WRITER_TOKENS")
  readers = config.tokens_from_env("READER_TOKENS")
  if writers.overlaps(readers) {
    fail settings.invalid("READER_TOKENS", "shares a token with WRITER_TOKENS")
  }

  http_config = http.Config { max_body: 131_072 }

  // Check the settings first, since opening the data may upgrade it, and that can't be undone.
  http_config.validate(host)
  with saved_state.Store = database.open() {
    cores.each(config.core_count(port), _ => {
      http.serve(
        host,
        port,
        http_config,
        request => sign_in(request, writers, readers),
        error_reply,
        add_routes,
        store: database.upkeep(),
        order: parameters.Checked {},
      )
    })
  }
}
