import test_tabs { css }
import server/saved_state
import server/scenarios
import ./main { play }
import ./scenes { coordinator, draft_of, draft_with, kale_details, open_trial }

with scenarios

test "a coordinator lists, corrects and removes seed" with test_tabs {
  play(() => {
    wanjiru = coordinator()
    id = draft_with(wanjiru, [])
    tab = wanjiru.open_tab("/trials/{id}/seed")
    tab.type("New variety", "Mfalme")
    tab.type("How many packets", "-1")
    tab.click("Add variety")
    expect tab.is_visible("Enter a number from 0 to 100,000.")

    tab.type("How many packets", "12")
    tab.click("Add variety")
    letter = wanjiru.send(Server.seeds.list(id))[0].letter
    expect tab.is_visible("Added. Label its packets {letter}.")

    tab.click("Edit Mfalme")
    tab.type("Name", "Mfalme F1")
    tab.type("Packets in all", "15")
    tab.click("Save")
    expect tab.texts(css("tbody td"))[..2] == ["{letter} Mfalme F1", "15"]

    tab.click("Remove Mfalme F1")
    tab.click(css("dialog button", text: "Remove"))
    expect wanjiru.send(Server.seeds.list(id)).is_empty()
  })
}

test "a variety can't be listed twice" {
  play(() => {
    wanjiru = coordinator()
    id = draft_of(wanjiru, [Lot { name: "Mfalme F1", packets: 1 }])

    // A name that's pasted from a catalogue can have a no-break space, a tab or a zero-width space.
    name = each(" mfalme  f1", "MfalmeF1", "Mfalme\u{a0}F1", "Mfalme\tF1", "Mfalme\u{200b}F1")
    expect wanjiru.send(Server.seeds.add(id, Lot { name, packets: 1 })) fails e
      and e.message == "That variety is already listed."
  })
}

test "names are compared without every character that can't be seen, and with every other" {
  set_time_limit(5m)
  plain = name_key("Mfalme")
  var wrong = List<Text>()
  for code in 0..=0x10ffff {
    char = Char.of(code) else continue
    is_ignored = name_key("Mf{char}alme") == plain
    if is_ignored == visible.can_be_seen("{char}") { wrong.push(code.hex(4)) }
    if unicode.trim("{char}").is_empty() { expect is_ignored }
  }

  expect wrong == []
}

test "26 varieties get 26 letters in no set order, and there's no room for more" with test_tabs {
  play(() => {
    wanjiru = coordinator()
    id = draft_with(wanjiru, [])
    drawn = alphabet.map(name => wanjiru.send(Server.seeds.add(id, Lot {
      name: "Kale {name}",
      packets: 1,
    })))

    expect drawn != alphabet and drawn.sorted() == alphabet
    expect wanjiru.send(Server.seeds.add(id, Lot { name: "More", packets: 1 })) fails e
      and e.message.contains("room for 26")
    expect wanjiru.open_tab("/trials/{id}/seed").count(css("tbody .letter")) == 26
  })
}

test "the labels have a letter for each packet, up to 100, and no names" with test_tabs {
  play(() => {
    wanjiru = coordinator()
    id = open_trial(wanjiru, [0, 1, 3, 101])
    tab = wanjiru.open_tab("/trials/{id}/seed")
    tab.click("Packet labels")
    printed = tab.texts(css(".labels strong"))
    by_size = wanjiru.send(Server.seeds.list(id)).sorted_by(seed => seed.lot.packets)
    expect by_size.map(seed => printed.count(letter => letter == seed.letter)) == [0, 1, 3, 100]
    expect tab.is_visible("This has up to 100 of each letter. Print it again for more.")
    expect not by_size.any(seed => tab.screen().contains(seed.lot.name))
  })
}

test "names that only an early release would take as different both come across to a new draft" {
  var db = State {}
  db.trials.insert("old", state.Trial {
    coordinator_id: "wanjiru",
    details: kale_details(),
    stage: :closed,
  })

  for (letter, name) in [("A", "Mfalme F1"), ("B", "Mfalme\u{a0}F1")] {
    db.packets.insert(("old", letter), 4)
    db.variety_names.insert(("old", letter), Private("old", name))
  }

  caller = access.writer(saved_state.fake_tx("wanjiru", Moment.epoch()))
  copy_all(edit db, caller, "old", "new", alphabet.reversed())
  expect db.letters("new") == ["Y", "Z"]
}
