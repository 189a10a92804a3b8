// Tells a coordinator how far their seed will really go.
import server/backend { User }
import ./access
import ./growing
import ./state { State }

// A Forecast supposes that nobody leaves and no crop fails.
pub type Forecast = exactly(households: Int, packets_left: Int) | more_than(households: Int)

const most_counted = 200

// This isn't part of a trial's summary, since many more people follow that.
export query of_trial(user: User, db: State, trial_id: Text) -> Forecast {
  _ = access.own_trial(db, access.reader(user), trial_id)
  of(db, trial_id)
}

// Makes the choices that the coming sign-ups will make, without saving them.
pub fn of(db: State, trial_id: Str) -> Forecast {
  var supply = growing.supply_of(db, trial_id)
  for households in 0..=most_counted {
    trio = supply.choose() else return :exactly(households, supply.left.sum())
    supply.give(trio)
  }

  :more_than(most_counted)
}
