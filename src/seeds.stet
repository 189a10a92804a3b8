// The coordinator's list of varieties, and how many packets there are of each.
import calls { Edit, Seen }
import fields
import unicode
import server/backend { After, Tx, User }
import server/private_rows { Private }
import ./access { Caller }
import ./letters { alphabet, Letter, Shuffle }
import ./state { PacketCount, ShortText, State }
import ./visible

pub data Lot { name: ShortText, packets: PacketCount }
pub data Seed { key letter: Letter, lot: Lot, given: Int, left: Int }

pub Lot is fields.Fields
pub Seed is fields.Fields

export query list(user: User, db: State, trial_id: Text) -> List<Seed> {
  caller = access.reader(user)
  _ = access.own_trial(db, caller, trial_id)
  seeds_of(db, caller, trial_id)
}

fn seeds_of(db: State, caller: Caller, trial_id: Str) -> List<Seed> {
  db.letters(trial_id).map(letter => Seed {
    letter,
    lot: lot_of(db, caller, trial_id, letter),
    given: db.packets_given(trial_id, letter),
    left: db.packets_left(trial_id, letter),
  })
}

fn lot_of(db: State, caller: Caller, trial_id: Str, letter: Letter) -> Lot {
  name = access.variety_name(db, caller, trial_id, letter)
  if (name, db.packets.get((trial_id, letter))) is (some(found), some(packets)) {
    return Lot { name: found, packets }
  }

  fail calls.not_found("That variety has been removed.")
}

// Returns the variety's letter. That's drawn at random, since letters given in the order of the
// coordinator's list could be guessed by anyone who knows the seed catalogue.
export mutation add(_user: User, trial_id: Text, lot: Lot) -> After<NewLot, Letter> {
  After(NewLot { trial_id, lot, draw: Random.below(1 << 50) })
}

data NewLot { trial_id: Text, lot: Lot, draw: Size }

NewLot is backend.Change {
  fn save(self, _user: User, edit db: State, edit tx: Tx) -> Letter {
    // Packets are labelled with this letter, so a wrong one would credit the wrong variety.
    claim if succeeds {
      (old db).packets.row((@trial_id, result)) is none
        and db.name_behind(@trial_id, result) == @lot.name
        and db.packets.row((@trial_id, result)) == @lot.packets
    }

    caller = access.writer(tx)
    _ = access.trial_to_change(db, caller, @trial_id)
    free = alphabet.filter(letter => not db.packets.has((@trial_id, letter)))
    if free.is_empty() {
      fail calls.invalid("A trial has room for 26 varieties, one to a letter.")
    }

    letter = free[@draw % free.size]
    save_lot(edit db, caller, @trial_id, letter, @lot)
    letter
  }
}

export mutation change(
  edit db: State,
  edit tx: Tx,
  trial_id: Text,
  letter: Letter,
  edited: Edit<Lot>,
) -> Lot {
  caller = access.writer(tx)
  _ = access.trial_to_change(db, caller, trial_id)
  lot = edited.over(lot_of(db, caller, trial_id, letter))
  save_lot(edit db, caller, trial_id, letter, lot)
  lot
}

fn save_lot(edit db: State, caller: Caller, trial_id: Str, letter: Letter, lot: Lot) {
  visible.check_filled_in(lot.name, "name")
  is_listed = seeds_of(db, caller, trial_id).any(other => {
    other.letter != letter and name_key(other.lot.name) == name_key(lot.name)
  })

  if is_listed {
    fail calls.invalid("That variety is already listed.", field: "name")
  }

  given = db.packets_given(trial_id, letter)
  if lot.packets < given {
    fail calls.invalid(
      "Gardeners already have {given}, so there can't be fewer than that.",
      field: "packets",
    )
  }

  db.packets.put((trial_id, letter), lot.packets)
  db.variety_names.put((trial_id, letter), Private(trial_id, lot.name))
}

fn name_key(name: Str) -> Text {
  var seen = ""
  for char in name.chars {
    if not visible.is_unseen(char) { seen.push_char(char) }
  }

  unicode.name_key(seen)
}

export mutation remove(
  edit db: State,
  edit tx: Tx,
  trial_id: Text,
  letter: Letter,
  seen: Seen<Lot>,
) {
  caller = access.writer(tx)
  _ = access.trial_to_change(db, caller, trial_id)
  seen.check_unchanged(lot_of(db, caller, trial_id, letter))
  remove_variety(edit db, trial_id, letter)
}

pub fn remove_variety(edit db: State, trial_id: Str, letter: Letter) {
  if db.packets_given(trial_id, letter) > 0 {
    fail calls.invalid("A gardener has this variety, so it can't be removed.")
  }

  db.packets.remove((trial_id, letter))
  db.variety_names.remove((trial_id, letter))
}

// Lists a closed trial's seed in a new draft. Variety A goes under the first of `new_letters`, B
// under the second, and so on.
pub fn copy_all(edit db: State, caller: Caller, from_id: Str, to_id: Str, new_letters: Shuffle) {
  require from_id != to_id
  claim if succeeds {
    are_copied((old db).letters(from_id), old db, db, from_id, to_id, new_letters)
  }

  claim if succeeds { only_adds_seed(old db, db, to_id) }

  listed = db.letters(from_id)
  for done, letter in listed {
    invariant are_copied(listed[..done], old db, db, from_id, to_id, new_letters)
    invariant only_adds_seed(old db, db, to_id)

    lot = lot_of(db, caller, from_id, letter)

    // Only an early release could have saved such a name, and a closed trial can't be corrected.
    if not visible.can_be_seen(lot.name) {
      fail calls.invalid(
        "Variety {letter} has no name that can be seen, so this trial can't be run again. Start a new one instead."
      )
    }

    key = (to_id, new_letters[letters.position_of(letter)])
    if db.packets_given(to_id, key.1) > 0 { panic("a new draft has no households") }
    db.packets.insert(key, lot.packets)
    db.variety_names.insert(key, Private(to_id, lot.name))
  }
}

// Each of these varieties is listed under its new letter, with its name and its full count, and no
// other has been added.
pub spec fn are_copied(
  copied: [Letter],
  before: State,
  after: State,
  from_id: Str,
  to_id: Str,
  new_letters: Shuffle,
) -> Bool {
  after.packets.size() == before.packets.size() + copied.size and every letter in copied {
    new_letter = new_letters[letters.position_of(letter)]
    after.packets.row((to_id, new_letter)) == before.packets.row((from_id, letter))
      and after.packets.row((to_id, new_letter)) is not none
      and after.name_behind(to_id, new_letter) == before.name_behind(from_id, letter)
  }
}

// Any seed that has changed is this trial's, has a name that can be seen, and isn't given out.
pub spec fn only_adds_seed(before: State, after: State, trial_id: Str) -> Bool {
  every key: (Text, Letter) {
    (after.packets.row(key) == before.packets.row(key)
        and identical(after.variety_names.row(key), before.variety_names.row(key)))
      or (key.0 == trial_id
        and after.packets.row(key) is not none
        and before.packets_given(trial_id, key.1) == 0
        and after.variety_names.row(key) is some(stored)
        and stored.owner == trial_id
        and stored.read(private_rows.read_as(trial_id)) is some(name)
        and visible.can_be_seen(name))
  }
}
