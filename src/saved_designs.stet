// The routes for the designs that a trainee keeps by name.
import error
import json { Json }
import server/http { Request, Response, SignedIn, WithSlashes }
import server/verbs { Verbs }
import ./access { Viewer }
import ./design { Design, Name, Steps, max_kept }
import ./state { State, database }

pub fn add_routes(edit router: http.Router<Text>) {
  router.read("GET /designs", list)

  // With the star, a name that has an escaped slash gets the same 400 as any other bad one.
  // allow(mass-assignment): a design is only its steps, which are the trainee's to set.
  router.write("PUT /designs/:name*", save)
  router.write("DELETE /designs/:name*", delete)
}

data NamedDesign is Json { name: Text, steps: Steps }
data Designs is Json { designs: List<NamedDesign> }

fn list(caller: SignedIn<Text>, request: Request) -> Designs {
  database.read(request, state => {
    kept = access.designs_of(state, access.viewer_for(caller))
    Designs { designs: kept.map(((name, design)) => NamedDesign { name, steps: design.steps }) }
  })
}

fn save(caller: SignedIn<Text>, request: Request, name: WithSlashes, design: Design) -> Response {
  valid_name =
    error.check_field("name", Name.of(name.text), "must be 1 to 40 of a-z, 0-9 and hyphen")
  database.write(request, caller, (state, tx) => {
    keep(edit state, access.writer_for(tx), valid_name, design)
    http.json_of(200, NamedDesign { name: valid_name, steps: design.steps })
  })
}

fn keep(edit state: State, viewer: Viewer, name: Name, design: Design) {
  spec key = viewer.design_key(name)

  // Only a 21st name is refused.
  claim fails
    == ((old state).designs.row(key) is none and (old state).designs.count_under(key.0) >= 20)
  claim if succeeds { access.design_at(state, key) == design }

  // No other design changes, and no order.
  claim state.designs.differs_only_at((old state).designs, key)
  claim identical(state.benches, (old state).benches)

  is_new = not state.designs.has(viewer.design_key(name))
  if is_new and state.designs.count_under(viewer.trainee()) >= max_kept {
    fail error.conflict(
      "You can keep {max_kept} designs. Delete one first.",
      code: "too_many_designs",
    )
  }

  access.save_design(edit state, viewer, name, design)
}

fn delete(caller: SignedIn<Text>, request: Request, name: WithSlashes) -> Response {
  database.write(request, caller, (state, tx) => {
    discard(edit state, access.writer_for(tx), error.found(Name.of(name.text)))
    http.empty(204)
  })
}

fn discard(edit state: State, viewer: Viewer, name: Name) {
  spec key = viewer.design_key(name)

  claim succeeds == (access.design_at(old state, key) is not none)
  claim access.design_at(state, key) is none

  // No other design changes, and no order.
  claim state.designs.differs_only_at((old state).designs, key)
  claim identical(state.benches, (old state).benches)

  _ = error.found(access.find_design(state, viewer, name))
  state.designs.remove(viewer.design_key(name))
}
