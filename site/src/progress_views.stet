// How far a household has got, as the coordinator's screens show it.
import ../../src/households { Progress }

pub table label_of(progress: Progress) -> Str {
  :to_collect    => "To collect"
  :growing       => "Growing"
  :half_answered => "Answered one"
  :answered      => "Answered both"
  :failed        => "Crop failed"
}

table tone_of(progress: Progress) -> Literal {
  :to_collect => "warning"
  :answered   => "success"
  :failed     => "danger"
  else        => ""
}

pub fn owes_answer(progress: Progress) -> Bool { progress is not :answered | :failed }

pub view ProgressBadge(progress: Progress) {
  <span class="badge {tone_of(progress)}">{label_of(progress)}</span>
}
