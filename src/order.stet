// The order in which a plan hands out the questions that are due.
import ./course { Course }
import ./ladder { Level }
import ./questions { Label }
import ./standings { Reason, Standing }
import ./topics

// The required topics' questions go through these in turn, and then the others' do.
type Stage = changed | learning | unseen | refreshing

fn stage(reason: Reason, level: Level, mastery_level: Level) -> Stage {
  match reason {
    :answer_changed => :changed
    :overdue(_) if level <= mastery_level => :learning
    :never_answered => :unseen
    :overdue(_) => :refreshing
  }
}

// All that decides a due question's place.
data Rank {
  is_optional: Bool,
  stage: Stage,
  days_late: Size = 0,
  // When a never-answered question's turn comes, `unplaced` of the questions in its topic are never
  // answered and not yet placed. That only falls, so one sort does the sharing among the topics.
  unplaced: Int = 0,
  topic_size: Int = 1,
  topic_row: Int = 0,
  at: Size,  // Its index among the standings, which are in the course's order.
}

fn Rank.is_before(self, other: Rank) -> Bool {
  if @is_optional != other.is_optional { return other.is_optional }
  if @stage != other.stage { return Int(@stage) < Int(other.stage) }
  if @days_late != other.days_late { return @days_late > other.days_late }

  share = i128(@unplaced) * other.topic_size
  other_share = i128(other.unplaced) * @topic_size
  if share != other_share { return share > other_share }
  if @topic_row != other.topic_row { return @topic_row < other.topic_row }
  @at < other.at
}

fn ranks(course: Course, all: [Standing]) -> List<Rank> {
  claim result.size == all.count(each => each.due is not none)
  claim every rank in result { rank.at < all.size }

  required = Set.of(course.booking.topics)
  rows = topic_rows(topics.names(course.booking.topics, all))
  sizes = topic_sizes(all)
  var unplaced = Map<Label, Int>(), found = List<Rank>()
  for at, each in reverse all {
    invariant found.size == all[at..].count(later => later.due is not none)
    invariant every rank in found { rank.at < all.size }

    reason = each.due else continue
    var rank = Rank {
      is_optional: not required.has(each.topic),
      stage: stage(reason, each.level, course.mastery.level),
      at,
    }

    if reason is :overdue(days) { rank.days_late = days }
    if reason is :never_answered {
      unplaced.increment(each.topic)
      rank.unplaced = unplaced[each.topic]
      rank.topic_size = sizes[each.topic]
      rank.topic_row = rows[each.topic]
    }

    found.push(rank)
  }

  found
}

fn topic_rows(names: [Label]) -> Map<Label, Int> {
  claim every name: Label { result.get(name) == names.find(name) }

  var rows = Map<Label, Int>()
  for row, name in names { _ = rows.get_or_insert(name, row) }
  rows
}

fn topic_sizes(all: [Standing]) -> Map<Label, Int> {
  claim every each in all { result.has(each.topic) }
  claim every name: Label {
    (result.get(name) else 0) == all.count(each => each.topic == name)
  }

  var sizes = Map<Label, Int>()
  for each in all { sizes.increment(each.topic) }
  sizes
}

// The first `count` due questions, or as many as there are.
pub fn first(course: Course, all: [Standing], count: Int) -> List<Standing> {
  require count >= 0
  claim result.size == min(count, all.count(each => each.due is not none))

  var in_order = ranks(course, all)
  in_order.sort_with((a, b) => a.is_before(b))
  in_order.first_items(count).map(rank => all[rank.at])
}
