// Decides when places are followed, which is when an item is looked for by its place in the list
// that Python has, and not straight at its position. The formulas differ between the two ways.
//
// - Code that takes a position in a filtered list, or takes a list apart, needs places. They are
//   then followed from its first line, so that its formulas don't depend on where it first does so.
// - In other code, they are followed from where it first orders, slices or changes a list.
//
// Only translating the code shows which kind it is. So the first try takes it to be the second
// kind, and if that gives no method, a second try follows places throughout. A first try that is
// already following places when it comes to need them carries on.
part of translate

type Attempt {
  is_second: Bool = false,
  has_rearranged: Bool = false,  // The code has ordered, sliced or changed a list.
  needs_places: Bool = false,    // This try or the one before has found that it does.
}

// Ends the first try. It isn't a refusal, and a user never sees it.
type StartAgain {}

fn Translator.follows_places(self) -> Bool { @attempt.is_second or @attempt.has_rearranged }

fn Translator.note_rearranging(edit self) { @attempt.has_rearranged = true }

// The code after a call of this can rely on places being followed.
fn Translator.need_places(edit self) {
  @attempt.needs_places = true
  if not @follows_places() { fail StartAgain {} }
}

// Lists whose filters look different may only look so without places. The second try tells: it
// either comes to need places, or finds the lists in step, and only then does a user get this
// refusal.
fn Translator.expect_pairing_by_place(self) {
  if not @follows_places() {
    fail @unsupported("pairing lists that were filtered differently")
  }
}

// Runs a translator that has done nothing yet.
fn Translator.with_places_if_needed<T>(
  edit self,
  run: fn(edit Translator) -> T fails Problem | StartAgain,
) -> T {
  run(edit self) catch failure {
    Problem(refusal) = failure else return @second_try(run)

    // Code that needs places may be refused before the first try finds that out. So any refusal
    // gets a second try, and stands if the code turns out not to need them.
    result = @second_try(run) catch Problem(other) {
      fail if @attempt.needs_places { other } else { refusal }
    }

    if not @attempt.needs_places { fail refusal }
    result
  }
}

fn Translator.second_try<T>(
  edit self,
  run: fn(edit Translator) -> T fails Problem | StartAgain,
) -> T {
  attempt = Attempt { is_second: true, needs_places: @attempt.needs_places }
  self = Translator { module: @module, function: @function, example: @example, attempt }
  run(edit self) catch StartAgain(_) { panic("the second try follows places throughout") }
}
