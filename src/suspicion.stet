// What's left of one run's suspicion of a build. It's never saved, so no other run takes it up.
import ./evidence { Outcome }
import ./hunt { Hunt }

pub type Suspicion =
  | untried(suspect: Size)
  | failed(suspect: Size)  // This run saw the suspect fail.
  | over

// The build to test next, if the hunt needs that and it's open to this bench. The first build never
// fails, so a suspect that does has one before it.
pub fn Suspicion.next_build(self, hunt: Hunt) -> Size? {
  match self {
    :untried(suspect) if not hunt.standings()[suspect].is_failing => suspect
    :untried(suspect) | :failed(suspect) => suspect - 1
    :over => none
  }
}

// `hunt` is as it stood when the build was claimed. An abandoned test has no outcome.
pub fn Suspicion.after_test(self, hunt: Hunt, build: Size, outcome: Outcome?) -> Suspicion {
  match self {
    :over => :over
    _ if hunt.needs()[build] is not :test => self  // It was vetting, a check or a retest.
    :untried(suspect) if build == suspect and outcome is some(:failed) => :failed(suspect)
    :untried(_) | :failed(_) => :over
  }
}
