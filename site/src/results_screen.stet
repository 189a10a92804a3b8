// A trial's findings. While it's blind, gardeners get only which pairs have been compared.
import icons { Icon }
import widgets/tabs
import ../../src/growing { Variety }
import ../../src/ranking { Question }
import ../../src/results { Findings }
import ../../src/trials
import ./layout { Shell }
import ./pair_views { Gaps, PairGrid }
import ./spreadsheet { DownloadButton }
import ./standings_views { Leaders, Standings }
import ./trial_header { TrialHeader }
import ./wording

view ResultsScreen(id: Text, edit question: Question = :yield) at "/trials/{id}/results" in Shell {
  live trial = await Server.trials.one(id)
  live survey = await Server.results.survey(id)
  live is_closed = @trial.phase is :closed

  <TrialHeader trial={@trial}/>
  if not @is_closed {
    <p class="notice">
      <Icon name={icons.eye_off}/>
      if @trial.is_mine {
        "Only you can see the names and scores until the trial closes."
      } else {
        "Names and scores are hidden until the trial closes, so that they can't sway anyone."
      }
    </p>
  }
  <Leaders survey={@survey} is_final={@is_closed}/>
  <tabs.Tabs
    id="question"
    aria-label="Question"
    items={Question.all}
    selected={@question}
    on.select={@question = value}
  >
    view label(choice) { {wording.title(choice)} }
  </tabs.Tabs>
  <tabs.Panel id="question" class="findings">
    for findings in @survey.findings if findings.question == @question {
      <QuestionFindings varieties={@survey.varieties} findings={findings} is_final={@is_closed}/>
    }
  </tabs.Panel>
  <DownloadButton title={@trial.details.title} survey={@survey}/>
}

view QuestionFindings(varieties: List<Variety>, findings: Findings, is_final: Bool) {
  if findings.pairs.is_empty() {
    <p class="empty">"There are no pairs to compare yet."</p>
    return
  }

  compared = findings.pairs.count(pair => pair.is_compared)

  <dl class="stats">
    <div><dt>"Answers"</dt><dd>"{findings.answers}"</dd></div>
    <div><dt>"Head-to-heads"</dt><dd>"{3 * findings.answers}"</dd></div>
    <div><dt>"Pairs compared"</dt><dd>"{compared} of {findings.pairs.size}"</dd></div>
  </dl>
  <p class="muted from-paper">
    if findings.from_paper == 0 {
      "No answer came from paper."
    } else {
      "{findings.from_paper.with_noun("answer", "answers")} came from paper, "
      "typed in by the coordinator, who knows the names."
    }
  </p>
  if findings.scores is some(scores) { <Standings varieties={varieties} scores={scores}/> }
  <div class="pairs">
    <PairGrid varieties={varieties} findings={findings} is_final={is_final}/>
    <Gaps varieties={varieties} findings={findings} is_final={is_final}/>
  </div>
}
