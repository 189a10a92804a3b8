// The first screen lists the trials, beginning with those that this person has a part in.
import icons { Icon }
import ../../src/account
import ../../src/trials { Summary }
import ./layout { Shell }
import ./letter_views { LetterTag }
import ./trial_header { PhaseBadge }
import ./wording

table Group | heading: Str {
  joined    | "In your sacks"
  running   | "You're running"
  joining   | "Open to join"
  paused    | "Paused for now"
  growing   | "In other people's sacks"
  closed    | "Finished"
}

fn group_of(trial: Summary) -> Group {
  if trial.phase is :closed { return :closed }
  if not trial.my_letters.is_empty() { return :joined }
  if trial.is_mine { return :running }
  if trial.phase is :paused { return :paused }
  if trial.phase is :joining { :joining } else { :growing }
}

view HomeScreen() at "/" in Shell {
  live all = await Server.trials.list()
  live is_coordinator = await Server.account.is_coordinator()

  <header>
    <hgroup>
      <h1>"Trials"</h1>
      <p>"Grow three varieties, name the best and the worst, and learn from everyone's sacks."</p>
    </hgroup>
    if @is_coordinator {
      <a class="button primary" href="/new-trial"><Icon name={icons.plus}/>"Start a trial"</a>
    }
  </header>
  if @all.is_empty() {
    <p class="empty">"There are no trials yet. They'll be here once a coordinator opens one."</p>
  }
  for group in Group.all {
    members = @all.filter(trial => group_of(trial) == group)
    if members.is_empty() { continue }
    <section class="group-{group.name}">
      <h2>{group.heading}</h2>
      <ul class="trial-cards">
        for trial in members { <TrialCard trial={trial}/> }
      </ul>
    </section>
  }
}

view TrialCard(trial: Summary) {
  <li class="card trial-card">
    <div class="row">
      <span class="crop">{trial.details.crop}</span>
      <span class="end"><PhaseBadge phase={trial.phase}/></span>
    </div>
    <h3><a href="/trials/{trial.id}">{trial.details.title}</a></h3>
    <p class="muted">
      "{trial.varieties.with_noun("variety", "varieties")} · "
      "{trial.households.with_noun("household", "households")}"
    </p>
    <p class="next">
      for letter in trial.my_letters { <LetterTag letter={letter}/> }
      <span>{next_step(trial)}</span>
    </p>
  </li>
}

fn next_step(trial: Summary) -> Text {
  match (trial.phase, trial.my_progress) {
    (:draft, _) => "Only you can see this"
    (:closed, _) => "Names and results are out"
    (_, some(:to_collect)) => "Collect your packets"
    (_, some(:half_answered)) => "One question to go"
    (_, some(:answered)) => "Answered. Asante!"
    (_, some(:failed)) => "Your crop failed"
    (:joining, none) if trial.room == 0 => "All the packets are taken"
    (:joining, none) => "Join by {wording.day(trial.details.join_by)}"
    (:paused, none) => "Sign-ups are paused while its coordinator is away"
    else => "Replies due {wording.day(trial.details.reply_by)}"
  }
}
