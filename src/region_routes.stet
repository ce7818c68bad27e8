// The routes that define regions.
import error
import server/http { Created, Reply, Request, Response, SignedIn }
import server/verbs { Verbs }
import ./region { Name, Region }
import ./state { database }
import ./writer { Writer }

pub fn add_routes(edit router: http.Router<Text>) {
  // allow(mass-assignment): a writer defines all of a region.
  router.write("PUT /regions/:name", define)
  router.read("GET /regions/:name", show)
}

fn define(writer: Writer, request: Request, name: Name, region: Region) -> Response {
  database.write(request, writer.caller, (state, _) => {
    is_new = not state.regions.has(name)
    state.regions.put(name, region)
    http.json_of(if is_new { 201 } else { 200 }, region)
  })
}

fn show(_: SignedIn<Text>, request: Request, name: Name) -> Region {
  error.found(database.read(request, state => state.regions.get(name)))
}
