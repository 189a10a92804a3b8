// The coordinator's list of households, for the table where packets are handed out.
import extra/data_table { DataTable, FilterOption }
import ../../src/households { Progress }
import ../../src/trials
import ./household_buttons { HandoverButton, ReleaseButton }
import ./layout { Shell }
import ./letter_views { LetterTag }
import ./progress_views { label_of, ProgressBadge }
import ./trial_header { TrialHeader }

view HouseholdsScreen(id: Text, edit paper: Bool = false) at "/trials/{id}/households" in Shell {
  live trial = await Server.trials.one(id)
  live growers = await Server.households.list(id)
  live shown = @growers.filter(it => not @paper or it.card is not none)
  live options = Progress.all.map(it => FilterOption { value: it.name, label: label_of(it) })
  live columns = [
    data_table.column("name", "Gardener", cell_class: "wrap"),
    data_table.column("area", "Neighbourhood", cell_class: "wrap"),
    data_table.column("packets", "Packets", has_data: false),
    data_table.column("progress", "Progress", options: @options),
    data_table.column("card", "Card"),
    data_table.column("phone", "Phone", cell_class: "wrap"),
    data_table.actions_column("Actions", width: 210),
  ]
  live table = data_table.table(@shown, it => it.place.gardener_id, @columns, default_sort: "name")

  <TrialHeader trial={@trial}/>
  <DataTable
    table={@table}
    label="Who is growing what"
    empty={if @paper { "Nobody is on paper." } else { "Nobody has joined yet." }}
  >
    view filters() {
      <label><input type="checkbox" checked={edit @paper}/>"Only paper households"</label>
    }

    view cell(grower, field) {
      match field {
        "packets" => <span class="letters">
          for letter in grower.place.letters { <LetterTag letter={letter}/> }
        </span>
        "progress" => <ProgressBadge progress={grower.progress}/>
        "card" => if grower.card is some(number) {
          <a href="/trials/{id}/paper/{number}">"Card {number}"</a>
        }
        "actions" => if @trial.phase is not :closed {
          <ReleaseButton trial_id={id} grower={grower}/>
          <HandoverButton trial_id={id} grower={grower}/>
        }
        else => "{@table.cell_text(grower, field)}"
      }
    }
  </DataTable>
}
