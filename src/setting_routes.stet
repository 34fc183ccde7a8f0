// The routes by which senior geologists set the mine's standards.
import error
import json { Json }
import server/http { Created, Reply, Request, Response }
import server/verbs { Verbs }
import ./access { Geologist, Senior, require_role }
import ./controls { Material }
import ./limits { Limits }
import ./names { Name }
import ./paging { Listing, Wanted, listing }
import ./state { database }
import ./strict { require_no_body }

pub fn add_routes(edit router: http.Router<Text>) {
  // allow(mass-assignment): a senior geologist sets all of a material's fields.
  router.write("POST /materials", add_material)
  router.read("GET /materials", list_materials)
  router.write("POST /materials/:name/retire", retire_material)

  // allow(mass-assignment): a senior geologist sets all of the limits.
  router.write("PUT /limits", set_limits)
  router.read("GET /limits", show_limits)
}

data NewMaterial is Json { name: Name, expected: Material }
  where expected is not :reference(known) or known.tolerance < known.grade,
    "a reference's tolerance must be less than its grade"

data MaterialView is Json { name: Text, expected: Material, is_retired: Bool }

fn add_material(by: Senior, request: Request, new: NewMaterial) -> Response {
  database.write(request, by.caller, (state, tx) => {
    require_role(tx, :senior)
    if state.materials.has(new.name) {
      fail error.conflict("A material has that name.", code: "taken")
    }

    state.materials.insert(new.name, new.expected)
    Created(MaterialView { name: new.name, expected: new.expected, is_retired: false }).respond()
  })
}

fn list_materials(_: Geologist, request: Request, wanted: Wanted) -> Listing<MaterialView> {
  database.read(request, state => {
    listing(state.materials.all().page(wanted.from, wanted.limit, (name, expected) => {
      MaterialView { name, expected, is_retired: state.retired.has(name) }
    }))
  })
}

// A batch has its own copy of each control's limits, so one that's already sent isn't affected.
fn retire_material(by: Senior, request: Request, name: Str) -> Response {
  require_no_body(request)
  database.write(request, by.caller, (state, tx) => {
    require_role(tx, :senior)
    if not state.materials.has(name) { fail error.not_found() }
    if not state.retired.has(name) { state.retired.insert(name, tx.now) }
    http.empty(204)
  })
}

fn set_limits(by: Senior, request: Request, limits: Limits) -> Response {
  database.write(request, by.caller, (state, tx) => {
    require_role(tx, :senior)
    state.limits = limits
    http.json_of(200, limits)
  })
}

fn show_limits(_: Geologist) -> Limits { error.found(database.state().limits) }
