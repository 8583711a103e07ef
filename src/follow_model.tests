// Works out which marks one student has as she moves among the sections of one course, by the rules
// under "Saved marks" in README.md and NOTES.md. It shares no code with the program. Every
// assignment is out of 10.
import ./samples { section }

// An assignment's id is its class and its position among that class's titles.
pub data Course { titles: Map<Text, List<Text>>, locked: Set<(Text, Int)> = Set() }

// `has_twin` says that another mark with this title was saved with it.
data Kept { class: Text, at: Int, title: Text, score: Text, has_twin: Bool }

pub data Pupil {
  class: Text?,
  scores: Map<Int, Text> = Map(),  // by position
  waiting: List<Kept> = [],        // the one that was saved last comes first
}

// What a run has to tell her teacher.
pub data Told { restored: List<Text> = [], not_copied: List<Text> = [] }

fn Course.count(self, class: Str, title: Str) -> Int {
  @titles[class].count(other => other == title)
}

// Returns the position, or why there's none.
fn Course.target(self, kept: Kept, class: Str) -> (Int?, Str) {
  if kept.class == class { return (kept.at, "") }
  at = @titles[class].find(kept.title) else return (none, "No assignment here")
  var others = copy @titles[kept.class]
  _ = others.remove(kept.at)
  is_unique = @count(class, kept.title) == 1 and not others.has(kept.title)
  if is_unique and not kept.has_twin { (at, "") } else { (none, "Several assignments") }
}

// Enters the mark if it can, and returns what the assignment then has.
fn Pupil.offer(edit self, course: Course, class: Str, at: Int, score: Str) -> Text? {
  if not @scores.has(at) and not course.locked.has(("{class}", at)) { @scores[at] = score }
  @scores.get(at)
}

fn Pupil.leave(edit self, course: Course, from: Str, to: Text?) {
  scores = replace(edit @scores, Map())
  titles = course.titles[from]
  var saved = List<Kept>()
  for at, score in scores {
    has_twin = scores.count((other, _) => titles[other] == titles[at]) > 1
    kept = Kept { class: from, at, title: titles[at], score, has_twin }
    if to is some(class) and course.target(kept, class).0 is some(target) {
      if @offer(course, class, target, score) is not none { continue }
    }

    @waiting.retain(other => (other.class, other.at, other.score) != (kept.class, at, score))
    saved.push(kept)
  }

  @waiting = saved + @waiting
}

// Applies an export that puts her in this class, or in none.
pub fn Pupil.move(edit self, course: Course, to: Text?) -> Told {
  if @class != to and copy @class is some(from) { @leave(course, from, to) }
  @class = to
  class = to else return Told {}

  var told = Told {}
  for kept in replace(edit @waiting, []) {
    line = "ANN (ann), {kept.title} (out of 10): {kept.score}, from {section(kept.class).label()}"
    (target, reason) = course.target(kept, class)
    found = if target is some(at) { @offer(course, class, at, kept.score) } else { none }
    if found == kept.score {
      told.restored.push(line)
    } else if found is some(theirs) {
      told.not_copied.push("{line}. This class already has {theirs}.")
    } else {
      why = if target is none { reason } else { "The classroom service didn't accept" }
      told.not_copied.push("{line}. {why}")
      @waiting.push(kept)
    }
  }

  told
}
