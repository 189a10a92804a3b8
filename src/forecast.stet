// Tells a coordinator how far their seed will really go.
import server/backend { User }
import ./access
import ./assignment { Supply }
import ./places
import ./state { State }

// A Forecast supposes that nobody leaves and no crop fails.
pub type Forecast = exactly(households: Int, packets_left: Int) | more_than(households: Int)

const most_counted = 200

// This isn't part of a trial's summary, since many more people follow that.
export query of_trial(user: User, db: State, trial_id: Text) -> Forecast {
  claim if succeeds { result.is_true_of(places.supply_of(db, trial_id)) }

  _ = access.own_trial(db, access.reader(user), trial_id)
  of(db, trial_id)
}

// Makes the choices that the coming sign-ups will make, without saving them.
pub fn of(db: State, trial_id: Str) -> Forecast {
  claim result.is_true_of(places.supply_of(db, trial_id))

  spec start = places.supply_of(db, trial_id)
  var supply = places.supply_of(db, trial_id)
  for households in 0..=most_counted {
    invariant start.places() == households + supply.places()
    invariant start.left.sum() == 3 * households + supply.left.sum()

    trio = supply.choose() else return :exactly(households, supply.left.sum())
    supply = supply.after(trio)
  }

  :more_than(most_counted)
}

// growing.join and paper.enrol each claim to take one of these places, and are only refused one if
// there's none.
spec fn Forecast.is_true_of(self, supply: Supply) -> Bool {
  match self {
    :exactly(households, packets_left) => households == supply.places()
      and households <= 200
      and packets_left == supply.left.sum() - 3 * households
    :more_than(households) => households == 200 and supply.places() > 200
  }
}
