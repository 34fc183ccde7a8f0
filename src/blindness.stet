// Proves that a laboratory's replies, refusals included, give away nothing but what it already
// knows. Nothing calls this code.
part of lab_routes

// All that a laboratory may know of a batch: whether it's its own, and if so, how many bags it has
// and whether it's waiting for results.
spec fn known_to(state: State, lab: Str, name: Text) -> (Int, Bool)? {
  if state.batches.row(name) is some(batch) and batch.lab == lab {
    (batch.samples.size, batch.stage is :at_lab)
  } else {
    none
  }
}

// These may differ in anything else, such as what's in the bags, what passed and what was accepted.
spec fn look_alike(one: State, other: State, lab: Str) -> Bool {
  every name: Text { known_to(one, lab, name) == known_to(other, lab, name) }
}

type Outcome<T> = replied(T) | refused(error.Error)

fn outcome<T>(reply: fn() -> T fails error.Error) -> Outcome<T> {
  :replied(reply() catch failure { return :refused(failure) })
}

pub fn reading_is_blind(one: State, other: State, lab: Str, name: Str) -> ProofOnly<Bool>
    fails nothing {
  proved require look_alike(one, other, lab)

  claim result

  first = outcome(() => own_worksheet(one, lab, name))
  second = outcome(() => own_worksheet(other, lab, name))
  proof_only(identical(first, second))
}

// They still look alike afterward, so no series of uploads tells them apart either.
pub fn uploading_is_blind(
  edit one: State,
  edit other: State,
  lab: Str,
  name: Str,
  results: [Result],
  at: Moment,
) -> ProofOnly<Bool> fails nothing {
  proved require look_alike(one, other, lab)

  claim result

  first = outcome(() => save_upload(edit one, lab, name, results, at))
  second = outcome(() => save_upload(edit other, lab, name, results, at))
  prove (first is :replied(_)) == (second is :replied(_))
  proof_only(identical(first, second) and look_alike(one, other, lab))
}
