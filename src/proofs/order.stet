// Lemmas about a plan's order, and those that lead to it from sorted ranks.
part of order

// Once the first question is no longer due, the others keep their order.
pub proof fn the_rest_keep_their_order(course: Course, all: [Standing], next: [Standing], at: Int) {
  require positions(course, all) returns _, positions(course, next) returns _
  require positions(course, all).first() == at, next.size == all.size
  require every i, each in next {
    if i == at { each.topic == all[i].topic and each.due is none } else { each == all[i] }
  }

  claim positions(course, next) == positions(course, all)[1..]

  prove next.map(each => each.topic) == all.map(each => each.topic)

  rows = topics.names(course.booking.topics, all)
  rest = positions(course, all)[1..]
  prove every j in 0..rest.size {
    every i in 0..j { comes_before(course, next, rows, rest[i], rest[j]) }
  } by {
    pair_keeps_its_order(course, all, next, rows, at, rest[i], rest[j])
  }

  prove every i in positions(course, next) { i != at and positions(course, all).has(i) }
  there_is_one_order(course, next, rows, positions(course, next), rest)
}

spec fn Rank.describes(self, course: Course, all: [Standing], rows: [Label]) -> Bool {
  opaque
  each = all.get(@at) else return false
  reason = each.due else return false
  @is_optional == not course.booking.topics.has(each.topic)
    and Int(@stage) + 1 == step(course, each)
    and @days_late == (if reason is :overdue(days) { days } else { 0 })
    and @topic_size >= 1
    and if reason is :never_answered {
      @unplaced == never_answered(all[@at..], each.topic)
        and @topic_size == in_topic(all, each.topic)
        and rows.find(each.topic) == @topic_row
    } else {
      @unplaced == 0 and @topic_size == 1 and @topic_row == 0
    }
}

proof fn ranks_can_be_sorted(found: [Rank]) {
  require every rank in found { rank.topic_size >= 1 }
  claim is_strict_weak_order(found, (a, b) => a.is_before(b))
}

proof fn fewer_are_left_later(all: [Standing], i: Int, j: Int) {
  require 0 <= i < all.size, 0 <= j < all.size
  claim if i < j and all[i].due is some(:never_answered) {
    never_answered(all[i..], all[i].topic) > never_answered(all[j..], all[i].topic)
  }
}

proof fn ranks_follow_the_order(course: Course, all: [Standing], rows: [Label], a: Rank, b: Rank) {
  require a.describes(course, all, rows), b.describes(course, all, rows)
  require a.at != b.at, not b.is_before(a)
  claim comes_before(course, all, rows, a.at, b.at)

  fewer_are_left_later(all, b.at, a.at)
}

proof fn sorted_ranks_are_in_order(
  course: Course,
  all: [Standing],
  rows: [Label],
  in_order: [Rank],
) {
  require every rank in in_order { rank.describes(course, all, rows) }
  require in_order.all_distinct(rank => rank.at), in_order.sorted((a, b) => a.is_before(b))
  claim every j in 0..in_order.size {
    every i in 0..j {
      comes_before(course, all, rows, in_order[i].at, in_order[j].at)
    }
  } by {
    ranks_follow_the_order(course, all, rows, in_order[i], in_order[j])
  }
}

proof fn there_is_one_order(
  course: Course,
  all: [Standing],
  rows: [Label],
  one: [Int],
  other: [Int],
) {
  require every j in 0..one.size {
    every i in 0..j { comes_before(course, all, rows, one[i], one[j]) }
  }

  require every j in 0..other.size {
    every i in 0..j { comes_before(course, all, rows, other[i], other[j]) }
  }

  require one.all(at => other.has(at)), other.all(at => one.has(at))
  claim one == other

  same_members_sorted(one, other, (i, j) => comes_before(course, all, rows, i, j))
}

proof fn pair_keeps_its_order(
  course: Course,
  all: [Standing],
  next: [Standing],
  rows: [Label],
  at: Int,
  i: Int,
  j: Int,
) {
  require next.size == all.size
  require every k, each in next {
    if k == at { each.topic == all[k].topic and each.due is none } else { each == all[k] }
  }

  require comes_before(course, all, rows, at, i), comes_before(course, all, rows, at, j)
  claim comes_before(course, next, rows, i, j) == comes_before(course, all, rows, i, j)

  share_is_kept(course, all, next, rows, at, i)
  share_is_kept(course, all, next, rows, at, j)
}

// A topic's never-answered questions go in the course's order, so `at` wasn't in the share of `i`.
proof fn share_is_kept(
  course: Course,
  all: [Standing],
  next: [Standing],
  rows: [Label],
  at: Int,
  i: Int,
) {
  require next.size == all.size, 0 <= i < all.size
  require every k, each in next {
    if k == at { each.topic == all[k].topic and each.due is none } else { each == all[k] }
  }

  require comes_before(course, all, rows, at, i)
  claim next[i] == all[i] and in_topic(next, all[i].topic) == in_topic(all, all[i].topic)
  claim if all[i].due is some(:never_answered) {
    never_answered(next[i..], all[i].topic) == never_answered(all[i..], all[i].topic)
  }
}
