import ./helpers { School }

// A question's topic is the first letter of its id.
fn at(id: Label, level: Level, due: Reason?) -> Standing {
  Standing { question: id, topic: id[..1], level, due }
}

fn unseen(ids: Str) -> List<Standing> { ids.words().map(id => at(id, 0, :never_answered)) }

// The topics s and r are required, in that order, and the mastery level is 2.
fn ordered(all: [Standing], count: Int = Int.max_value()) -> Text {
  course = School { required: ["s", "r", "s"] }.course()
  first(course, all, count).map(each => each.question).join(" ")
}

test "every stage of the required topics comes before any of the others" {
  var all = List<Standing>()
  for topic in ["t", "s"] {
    all.push(at("{topic}-resting", 1, none))
    all.push(at("{topic}-known", 3, :overdue(6)))
    all.push(at("{topic}-new", 0, :never_answered))
    all.push(at("{topic}-due", 2, :overdue(0)))
    all.push(at("{topic}-changed", 0, :answer_changed))
  }

  expect ordered(all) == "s-changed s-due s-new s-known t-changed t-due t-new t-known"
  expect ordered(all, 2) == "s-changed s-due"
  expect ordered(all, 0) == ""
}

test "due questions go by days overdue and then the course's order, not by level or topic" {
  all = [at("r1", 2, :overdue(1)), at("s1", 0, :overdue(1)), at("s2", 1, :overdue(4))]
  expect ordered(all) == "s2 r1 s1"
  expect ordered(all.map(each => Standing { ..each, level: 3 })) == "s2 r1 s1"
  expect ordered(all.map(each => at(each.question, 0, :answer_changed))) == "r1 s1 s2"
}

test "never-answered questions are shared out, and a tie goes by the topic table" {
  expect ordered(unseen("t1 r1 r2 s1 s2 s3 s4")) == "s1 r1 s2 s3 r2 s4 t1"
  expect ordered([at("u1", 1, none), at("t1", 1, none)] + unseen("t2 u2")) == "u2 t2"
}

test "a topic's fraction is of all its questions in use" {
  expect ordered([at("s1", 1, none)] + unseen("s2 s3 r1")) == "r1 s2 s3"
}

test "fractions that are nearly equal aren't a tie" {
  all = List.filled_by(1000, i => at("s{i}", 0, :never_answered))
    + List.filled_by(1001, i => at("r{i}", 0, :never_answered))
  expect ordered(all, 4) == "s0 r0 r1 s1"
}
