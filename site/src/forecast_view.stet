// How many more households will get a trial's seed, for its coordinator.
import ../../src/forecast { Forecast }
import ../../src/trials { Summary }

// Draws nothing once sign-ups have ended.
pub view SeedForecast(trial: Summary) {
  if trial.phase is :draft | :joining { <FollowedForecast trial={trial}/> }
}

view FollowedForecast(trial: Summary) {
  live loaded = Server.forecast.of_trial(trial.id)

  if @loaded is some(figures) {
    <Figures figures={figures} is_draft={trial.phase is :draft}/>
  }
}

pub view Figures(figures: Forecast, is_draft: Bool) {
  more = if is_draft { "" } else { "more " }

  match figures {
    :more_than(households) => <p>"There's seed for more than {households} households."</p>
    :exactly(households, packets_left) => <p>
      <span>
        "There's seed for {households.with_noun("{more}household", "{more}households")}, "
        "with {packets(packets_left)} left over."
      </span>
      " "
      <span class="muted">"That's if nobody leaves and no crop fails."</span>
    </p>
  }
}

fn packets(count: Int) -> Text {
  if count == 0 { "no packets" } else { count.with_noun("packet", "packets") }
}
