// The heading and the links that each of a trial's screens begins with.
import router
import ../../src/trials { Phase, Summary }

pub view TrialHeader(trial: Summary) {
  <title>{trial.details.title}</title>
  <hgroup>
    <h1>{trial.details.title}</h1>
    <p class="row">
      <PhaseBadge phase={trial.phase}/>"{trial.details.crop} · run by {trial.coordinator}"
    </p>
  </hgroup>
  <nav class="trial-nav" aria-label="This trial">
    <a href="/trials/{trial.id}" aria-current={current("")}>"Overview"</a>
    if trial.is_mine {
      <a href="/trials/{trial.id}/seed" aria-current={current("seed")}>"Seed"</a>
      <a href="/trials/{trial.id}/households" aria-current={current("households")}>"Households"</a>
      <a href="/trials/{trial.id}/paper" aria-current={current("paper")}>"Paper"</a>
    }
    <a href="/trials/{trial.id}/results" aria-current={current("results")}>"Results"</a>
  </nav>
}

fn current(screen: Str) -> Literal? {
  if (router.segments().get(2) else "") == screen { "page" } else { none }
}

pub view PhaseBadge(phase: Phase) {
  match phase {
    :draft => <span class="badge">"Draft"</span>
    :joining => <span class="badge success">"Open to join"</span>
    :paused => <span class="badge warning">"Sign-ups paused"</span>
    :growing => <span class="badge warning">"Growing"</span>
    :closed => <span class="badge">"Closed"</span>
  }
}
