// What a gardener sees of a trial: the way to join it, and then their own three packets.
import calls
import widgets/dialog
import ../../src/growing { Garden }
import ../../src/replies { Reply }
import ../../src/state { ShortText }
import ../../src/trials { Summary }
import ./harvest_report { HarvestReport, OwnNote }
import ./layout { Field }
import ./letter_views { Packet }
import ./saving
import ./wording

pub view GardenerPanel(trial: Summary, garden: Garden?, reply: Reply) {
  if garden is some(own) {
    <OwnPackets trial={trial} garden={own}/>
    if own.status is not :reserved {
      <HarvestReport trial={trial} garden={own} reply={reply}/>
    }
    <OwnNote trial={trial} garden={own} reply={reply}/>
  } else if trial.phase is :joining and trial.room > 0 {
    <JoinForm trial={trial}/>
  } else if trial.phase is :joining {
    <div class="card stack">
      <h2>"All the packets are taken"</h2>
      <p>"Some may come back, so look again by {wording.day(trial.details.join_by)}."</p>
    </div>
  } else if trial.phase is :paused {
    <div class="card stack">
      <h2>"Sign-ups are paused"</h2>
      <p>
        "Nobody can hand out the seed while its coordinator is away. "
        "Look again by {wording.day(trial.details.join_by)}."
      </p>
    </div>
  } else if trial.phase is :growing {
    <div class="card stack">
      <h2>"Sign-ups have ended"</h2>
      <p>"You'll be able to see the results here when the trial closes."</p>
    </div>
  }
}

view JoinForm(trial: Summary) {
  fn join(area: ShortText) {
    await saving.add(
      () => await Server.growing.join(trial.id, area),
      _ => await Server.growing.mine(trial.id) is not none,
    )
  }

  <form class="card" on.submit={await join(form)}>
    <h2>"Have you room for three?"</h2>
    <p>
      "You'll get three of this trial's {trial.varieties} varieties, marked only with letters. "
      "Grow them side by side, and after harvest say which were best and worst."
    </p>
    <Field
      label="Your neighbourhood"
      name="area"
      placeholder="Kibera, Mathare, Kawangware…"
      required
    />
    <div class="row">
      <button class="primary">"Join and get my three"</button>
      <span class="muted">
        "There's seed for up to {trial.room.with_noun("more household", "more households")}."
      </span>
    </div>
  </form>
}

view OwnPackets(trial: Summary, garden: Garden) {
  <div class="card stack">
    <h2>"Your three"</h2>
    <ul class="packets">
      for variety in garden.varieties {
        <Packet letter={variety.letter} caption={variety.name else "Name hidden"}/>
      }
    </ul>
    if garden.status is :reserved and trial.phase is not :closed {
      <Collection trial={trial} garden={garden}/>
    } else if garden.status is :growing and trial.phase is not :closed {
      <p>
        "Mark each sack with its letter and treat all three the same. After harvest, answer below "
        "by {wording.day(trial.details.reply_by)}. You'll learn their names when the trial closes."
      </p>
    }
  </div>
}

view Collection(trial: Summary, garden: Garden) {
  live decision = calls.deciding_on(garden.varieties)

  action leave() {
    skip if running

    detail = "Your three packets will go back in stock for someone else."
    if await dialog.confirm("Leave this trial?", detail, accept: "Leave", is_destructive: true) {
      seen = @decision.seen
      await saving.press(
        () => await Server.growing.leave(trial.id, seen),
        () => await Server.growing.mine(trial.id) is none,
      )
    }
  }

  <p>"These are set aside for you. Show this screen to {trial.coordinator} to collect them."</p>
  <p class="muted">
    "The questions will appear here once {trial.coordinator} has marked the handover. "
    "If you already have your packets, ask them to mark it."
  </p>
  <button on.click={leave()}>"Leave this trial"</button>
}
