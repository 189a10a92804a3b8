// The heading and the links that each of a trial's screens begins with.
import ../../src/trials { Phase, Summary }

pub view TrialHeader(trial: Summary) {
  <title>{trial.details.title}</title>
  <header class="trial-header">
    <hgroup>
      <h1>{trial.details.title}</h1>
      <p>"{trial.details.crop} · run by {trial.coordinator}"</p>
    </hgroup>
    <PhaseBadge phase={trial.phase}/>
  </header>
}

pub view PhaseBadge(phase: Phase) {
  match phase {
    :draft => <span class="badge">"Draft"</span>
    :joining => <span class="badge success">"Open to join"</span>
    :growing => <span class="badge warning">"Growing"</span>
    :closed => <span class="badge">"Closed"</span>
  }
}
