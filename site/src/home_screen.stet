// The first screen lists the trials.
import ../../src/trials
import ./layout { Shell }

view HomeScreen() at "/" in Shell {
  live all = await Server.trials.list()

  <h1>"Trials"</h1>
  if @all.is_empty() { <p class="empty">"No trial has opened yet."</p> }
  <ul class="list">
    for trial in @all { <li>{trial.details.title}</li> }
  </ul>
}
