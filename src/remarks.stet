// Puts the marking in words.
import ./change { Change }
import ./frame { Frame, Square }
import ./marking { Verdict }
import ./pupil { Pupil }
import ./repair { Repair }
import ./wording

fn about_waste(wasted: [Square]) -> Text {
  if wasted.is_empty() { "" } else { " Wasted: {wording.names(wasted)}." }
}

fn about_finish(frame: Frame, finish: Repair?) -> Text {
  some(fix) = finish else return "It can't be repaired."
  "To finish, brace {wording.purchases(frame, fix.squares)}."
}

fn about_change(change: Change) -> Text {
  match change.into {
    none => "Drop {change.out.name()} to save {change.saving}."
    some(into) => "Swap {change.out.name()} for {into.name()} to save {change.saving}."
  }
}

pub fn line(frame: Frame, name: Str, verdict: Verdict) -> Text {
  remark = match verdict {
    :rightly_gave_up => "right, it can't be repaired."
    :wrongly_gave_up => "wrong, it can be repaired."
    :not_allowed(faults) => {
      reasons = faults.map(((place, fault)) => "{place.name()} {fault.words}")
      "not allowed: {wording.listed(reasons)}."
    }
    :leans(spent, wasted, finish) =>
      "still leans after spending {spent}.{about_waste(wasted)} {about_finish(frame, finish)}"
    :too_dear(spent, excess, change) =>
      "rigid for {spent}, which is {excess} too much. {about_change(change)}"
    :right(spent) => "right, for {spent}."
  }

  "{name}: {remark}"
}

pub fn report(frame: Frame, class: [Pupil]) -> Text {
  var lines = "", right = 0
  for pupil in class {
    verdict = marking.mark(frame, pupil.attempt)
    lines.add("{line(frame, pupil.name, verdict)}\n")
    if verdict.is_right() { right += 1 }
  }

  "{lines}{right} of {class.size} right.\n"
}
