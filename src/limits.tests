// What one account can cost the server, and that the busiest real one has room.
import calls { Edit, Seen }
import server/scenarios { TestClient, wait }
import ./households { Place }
import ./main { play }
import ./replies
import ./scenes { coordinator, grower, open_trial, place_of }

with scenarios

// The page gives each save a key, under which the server keeps its reply for a day.
fn with_key(person: TestClient, number: Int) -> TestClient {
  person.with_header("idempotency-key", "save-{number}")
}

test "a gardener who saves without end is stopped within 32 MB, and nobody else is" {
  set_time_limit(10m)
  play(() => {
    id = open_trial(coordinator(), [2, 2, 2])
    (mal, ann) = (grower("mal", id), grower("ann", id))

    // No save of a gardener's has a larger reply, since JSON takes six bytes for each of these.
    note = "\u{1}".repeat(1_000)
    _ = mal.send(Server.replies.write_note(id, Edit.of("", note)))
    again = Server.replies.write_note(id, Edit.of(note, note))
    var saves = 0
    loop {
      reply = with_key(mal, saves).post_call(again)
      if reply.status() == 429 { break }
      saves += 1
      expect reply.status() == 200 and saves * reply.body.size <= 32_000_000
    }

    expect with_key(ann, 0).send(Server.replies.write_note(id, Edit.of("", "Goats."))) == "Goats."
    wait(26h)
    expect with_key(mal, saves).send(again) == note
  })
}

// That's a press every ten seconds for eleven hours.
test "a coordinator can mark or undo 4,000 handovers in a day" {
  set_time_limit(10m)
  play(() => {
    wanjiru = coordinator()
    id = open_trial(wanjiru, [1, 1, 1])
    _ = grower("ann", id)
    place = place_of(wanjiru, id, "ann")
    collected = Seen.of(Place { ..place.value, status: :growing })
    for number in 0..4_000 by 2 {
      with_key(wanjiru, number).send(Server.households.hand_over(id, place))
      with_key(wanjiru, number + 1).send(Server.households.undo_handover(id, collected))
    }
  })
}
