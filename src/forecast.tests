import test_tabs { BrowserTab, css }
import server/scenarios { TestClient, wait }
import ./account { joined }
import ./main { play }
import ./replies
import ./scenes { coordinator, draft_with, grower, hand_over, open_trial }
import ./seeds { Lot }
import ./trials
import ./growing

with scenarios, test_tabs

// The overview and the seed list both have to say this.
fn expect_told(owner: TestClient, id: Str, sentence: Str) {
  for path in ["/trials/{id}", "/trials/{id}/seed"] {
    tab = owner.open_tab(path)
    expect tab.is_visible(sentence)
    tab.close()
  }
}

test "uneven piles are shown to serve 15 households, and serve 15" {
  set_time_limit(5m)
  play(() => {
    wanjiru = coordinator()
    id = draft_with(wanjiru, [30, 30, 5, 5, 5, 5, 5, 5])
    expect_told(wanjiru, id, "There's seed for 15 households, with 45 packets left over.")

    wanjiru.send(Server.trials.open(id))
    (desk, late) = (wanjiru.open_tab("/trials/{id}"), joined("late"))
    expect late.open_tab("/trials/{id}").is_visible("There's seed for up to 30 more households.")
    for number in 0..4 { _ = grower("ann{number}", id) }
    expect_told(wanjiru, id, "There's seed for 11 more households, with 45 packets left over.")

    for number in 4..15 { _ = grower("ann{number}", id) }
    expect late.send(Server.growing.join(id, "Kibera")) fails e
      and e.message == "Sorry, the last packets have been taken."
    wait(15s)
    expect desk.is_visible("There's seed for 0 more households, with 45 packets left over.")
    expect wanjiru.send(Server.seeds.list(id)).sum(seed => seed.left) == 45
  })
}

test "a draft's figures are exact up to 200 households" {
  set_time_limit(5m)
  play(() => {
    wanjiru = coordinator()
    cases: List<(List<Int>, Text)> = [
      ([], "0 households, with no packets left over"),
      ([1, 2, 1], "1 household, with 1 packet left over"),
      ([100_000, 100_000], "0 households, with 200,000 packets left over"),
      ([6, 6, 6, 6, 6, 6], "12 households, with no packets left over"),
      ([10, 10, 2, 2, 2, 2], "4 households, with 16 packets left over"),
      ([200, 200, 200], "200 households, with no packets left over"),
      ([201, 201, 201], "more than 200 households"),
      (List.filled(26, 100_000), "more than 200 households"),
    ]
    for (piles, figures) in cases {
      expect_told(wanjiru, draft_with(wanjiru, piles), "There's seed for {figures}.")
    }
  })
}

type Few = Int where 0 <= it <= 6

fn first_number_in(tab: BrowserTab) -> Int {
  (_, rest) = tab.screen().cut_text("There's seed for ")
  rest?.words().list().filter_map(word => word.to_int()).first() else panic("there's a figure")
}

// Returns none once the seed has run out.
fn next_gardener(id: Str, number: Int) -> TestClient? {
  gardener = joined("ann{number}")
  reply = gardener.post_call(Server.growing.join(id, "Kibera"))
  if reply.status() == 200 { return gardener }
  expect reply.contains("the last packets have been taken")
  none
}

test "as many get seed as the coordinator is told, whatever the piles and the earlier crops" (
  piles: [Few; 6],
  have_failed: [Bool; 2],
) {
  set_time_limit(10m)
  play(() => {
    wanjiru = coordinator()
    id = open_trial(wanjiru, piles.map(pile => pile + 1))
    for number, has_failed in have_failed {
      earlier = next_gardener(id, number) else panic("six piles serve two")
      hand_over(wanjiru, id, "ann{number}")
      earlier.send(Server.replies.set_failed(id, has_failed))
    }

    tab = wanjiru.open_tab("/trials/{id}")
    (told, screen) = (first_number_in(tab), tab.screen())
    tab.close()
    var served = 0
    while next_gardener(id, 2 + served) is not none { served += 1 }
    expect served == told

    left = wanjiru.send(Server.seeds.list(id)).sum(seed => seed.left)
    expect screen.contains(if left == 0 { "with no packets left" } else { "with {left} packet" })
  })
}

test "no places are promised once sign-ups have ended" {
  play(() => {
    wanjiru = coordinator()
    id = open_trial(wanjiru, [2, 2, 2])
    wait(72h)
    tab = wanjiru.open_tab(each("/trials/{id}", "/trials/{id}/seed"))
    expect tab.is_visible("Growing") and not tab.screen().contains("There's seed for")
  })
}
