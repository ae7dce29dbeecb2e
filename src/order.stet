// The order in which a plan hands out the questions that are due.
part proofs/order

import ./course { Course }
import ./ladder { Level }
import ./questions { Label }
import ./standings { Reason, Standing }
import ./topics

// Whether the due question at index `i` is planned before the one at `j`. `rows` is the topic
// table's order.
pub spec fn comes_before(course: Course, all: [Standing], rows: [Label], i: Int, j: Int) -> Bool {
  one = all.get(i) else return false
  other = all.get(j) else return false
  required = course.booking.topics
  if required.has(one.topic) != required.has(other.topic) { return required.has(one.topic) }
  if step(course, one) != step(course, other) { return step(course, one) < step(course, other) }
  if one.due is some(:overdue(days)) and other.due is some(:overdue(others)) and days != others {
    return days > others
  }

  if one.due is some(:never_answered) and one.topic != other.topic {
    // The earlier questions of each one's topic have been placed by the time that it's next.
    share = never_answered(all[i..], one.topic) * in_topic(all, other.topic)
    other_share = never_answered(all[j..], other.topic) * in_topic(all, one.topic)
    if share != other_share { return share > other_share }
    return row_of(rows, one.topic) < row_of(rows, other.topic)
  }

  i < j
}

spec fn step(course: Course, standing: Standing) -> Int {
  if standing.due is some(:answer_changed) { return 1 }
  if standing.due is some(:never_answered) { return 3 }
  if standing.level > course.mastery.level { 4 } else { 2 }
}

spec fn never_answered(all: [Standing], topic: Str) -> Int {
  all.count(each => each.topic == topic and each.due is some(:never_answered))
}

spec fn in_topic(all: [Standing], topic: Str) -> Int { all.count(each => each.topic == topic) }

spec fn row_of(rows: [Label], topic: Label) -> Int { rows.find(topic) else rows.size }

// The required topics' questions go through these in turn, and then the others' do.
type Stage = changed | learning | unseen | refreshing

fn stage(reason: Reason, level: Level, mastery_level: Level) -> Stage {
  match reason {
    :answer_changed => :changed
    :overdue(_) if level <= mastery_level => :learning
    :never_answered => :unseen
    :overdue(_) => :refreshing
  }
}

// All that decides a due question's place.
data Rank {
  is_optional: Bool,
  stage: Stage,
  days_late: Size = 0,
  // When a never-answered question's turn comes, `unplaced` of the questions in its topic are never
  // answered and not yet placed. That only falls, so one sort does the sharing among the topics.
  unplaced: Int = 0,
  topic_size: Int = 1,
  topic_row: Int = 0,
  at: Size,  // Its index among the standings, which are in the course's order.
}

fn Rank.is_before(self, other: Rank) -> Bool {
  if @is_optional != other.is_optional { return other.is_optional }
  if @stage != other.stage { return Int(@stage) < Int(other.stage) }
  if @days_late != other.days_late { return @days_late > other.days_late }

  share = i128(@unplaced) * other.topic_size
  other_share = i128(other.unplaced) * @topic_size
  if share != other_share { return share > other_share }
  if @topic_row != other.topic_row { return @topic_row < other.topic_row }
  @at < other.at
}

fn ranks(course: Course, all: [Standing]) -> List<Rank> {
  spec names = topics.names(course.booking.topics, all)
  claim topics.names(course.booking.topics, all) returns _
  claim result.size == all.count(each => each.due is not none)
  claim every rank in result { rank.at < all.size }
  claim every rank in result { rank.describes(course, all, names) }

  claim every i, each in all { each.due is none or result.any(rank => rank.at == i) }
  claim result.all_distinct(rank => rank.at)

  required = Set.of(course.booking.topics)
  rows = topic_rows(topics.names(course.booking.topics, all))
  sizes = topic_sizes(all)
  var unplaced = Map<Label, Int>(), found = List<Rank>()
  for at, each in reverse all {
    invariant found.size == all[at..].count(later => later.due is not none)
    invariant every rank in found { at <= rank.at < all.size }
    invariant every rank in found { rank.describes(course, all, names) }

    invariant every i in at..all.size { all[i].due is none or found.any(rank => rank.at == i) }
    invariant found.all_distinct(rank => rank.at)
    invariant every name: Label {
      (unplaced.get(name) else 0) == never_answered(all[at..], name)
    }

    reason = each.due else continue
    var rank = Rank {
      is_optional: not required.has(each.topic),
      stage: stage(reason, each.level, course.mastery.level),
      at,
    }

    if reason is :overdue(days) { rank.days_late = days }
    if reason is :never_answered {
      unplaced.increment(each.topic)
      rank.unplaced = unplaced[each.topic]
      rank.topic_size = sizes[each.topic]
      rank.topic_row = rows[each.topic]
    }

    prove if reason is :never_answered { rank.unplaced == never_answered(all[at..], each.topic) }
    prove if reason is :never_answered { rank.topic_size == in_topic(all, each.topic) }
    prove rank.topic_size >= 1
    prove rank.describes(course, all, names)
    found.push(rank)
  }

  found
}

fn topic_rows(names: [Label]) -> Map<Label, Int> {
  claim every name: Label { result.get(name) == names.find(name) }

  var rows = Map<Label, Int>()
  for row, name in names { _ = rows.get_or_insert(name, row) }
  rows
}

fn topic_sizes(all: [Standing]) -> Map<Label, Int> {
  claim every each in all { result.has(each.topic) }
  claim every name: Label {
    (result.get(name) else 0) == all.count(each => each.topic == name)
  }

  var sizes = Map<Label, Int>()
  for each in all { sizes.increment(each.topic) }
  sizes
}

// The index of each due question, in a plan's order.
pub fn positions(course: Course, all: [Standing]) -> List<Int> {
  spec rows = topics.names(course.booking.topics, all)
  claim topics.names(course.booking.topics, all) returns _
  claim result.size == all.count(each => each.due is not none)
  claim every at in result { 0 <= at < all.size }
  claim every at, each in all { result.has(at) == (each.due is not none) }
  claim every j in 0..result.size {
    every i in 0..j { comes_before(course, all, rows, result[i], result[j]) }
  }

  var in_order = ranks(course, all)
  proof ranks_can_be_sorted(in_order)
  in_order.sort_with((a, b) => a.is_before(b))
  proof sorted_ranks_are_in_order(course, all, rows, in_order)
  in_order.map(rank => Int(rank.at))
}

// The first `count` due questions, or as many as there are.
pub fn first(course: Course, all: [Standing], count: Int) -> List<Standing> {
  require count >= 0
  claim result.size == min(count, all.count(each => each.due is not none))
  claim every i, each in result { each == all[positions(course, all)[i]] }
  claim every each in result { all.has(each) and each.due is not none }
  claim if all.all_distinct(each => each.question) { result.all_distinct(each => each.question) }

  positions(course, all).first_items(count).map(at => all[at])
}
