// The routes by which geologists log drill holes.
import error
import json { Json }
import server/http { Created, Reply, Request, Response }
import server/verbs { Verbs }
import ./access { Geologist }
import ./hole { Hole }
import ./names { Name }
import ./state { database }

pub fn add_routes(edit router: http.Router<Text>) { router.write("POST /holes", add_hole) }

data NewHole is Json { name: Name }

fn add_hole(by: Geologist, request: Request, new: NewHole) -> Response {
  database.write(request, by.caller, (state, _) => {
    if state.holes.has(new.name) { fail error.conflict("A hole has that name.", code: "taken") }
    state.holes.insert(new.name, Hole {})
    Created(new).respond()
  })
}
