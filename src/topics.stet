// How well each topic is known.
import json { Json }
import ./ladder { Level }
import ./mocks { Percent }
import ./questions { Label }
import ./standings { Standing }

// A topic is current when at least `percent` of its questions are on `level` or higher.
pub data Mastery is Json { level: Level, percent: Percent }
  where level >= 1, "the level must be at least 1, since unanswered questions are on level 0"

pub data Topic {
  name: Text,
  questions: Size,
  by_level: List<Size>,  // How many questions are on each level, from level 0 up.
  mastered: Size,
  needed: Size,  // How many have to be mastered.
  is_current: Bool,
}

pub spec fn is_current(name: Str, all: [Standing], mastery: Mastery) -> Bool {
  own = all.filter(each => each.topic == name)
  own.size > 0
    and own.count(each => each.level >= mastery.level) * 100 >= own.size * mastery.percent
}

pub fn summarize(name: Str, all: [Standing], top: Level, mastery: Mastery) -> Topic {
  proved require all.all(each => each.level <= top)

  claim result.name == name and result.is_current == is_current(name, all, mastery)
  claim result.questions == all.count(each => each.topic == name)

  // Each question is counted on exactly one level.
  claim result.by_level.sum() == result.questions
  claim result.by_level.size == top + 1
  claim every level, count in result.by_level {
    count == all.count(each => each.topic == name and each.level == level)
  }

  // The counts explain the verdict: `needed` is the fewest that reach the percentage.
  claim result.mastered == all.count(each => each.topic == name and each.level >= mastery.level)
  claim (result.needed - 1) * 100 < result.questions * mastery.percent <= result.needed * 100
  claim result.is_current == (result.questions > 0 and result.mastered >= result.needed)

  // No rounding makes a topic current when none of it is known.
  claim if result.is_current {
    all.any(each => each.topic == name and each.level >= mastery.level)
  }

  own = all.filter(each => each.topic == name)
  var by_level = List.filled(top + 1, Size(0))
  for at, standing in own {
    invariant every level, count in by_level {
      count == own[..at].count(each => each.level == level)
    }

    by_level[standing.level] += 1
  }

  mastered = own.count(each => each.level >= mastery.level)
  needed = (own.size * mastery.percent).ceil_div(100)
  Topic {
    name,
    questions: own.size,
    by_level,
    mastered,
    needed,
    is_current: own.size > 0 and mastered >= needed,
  }
}

// Grouping first keeps this quick however many topics there are.
pub fn are_current(required: [Label], all: [Standing], top: Level, mastery: Mastery) -> Bool {
  proved require all.all(each => each.level <= top)
  claim result == every name in required { is_current(name, all, mastery) }

  by_topic = all.group_by(each => each.topic)
  prove every name in required {
    (by_topic.get(name) else []) == all.filter(each => each.topic == name)
  }

  prove every name in required {
    is_current(name, by_topic.get(name) else [], mastery) == is_current(name, all, mastery)
  }

  required.all(name => summarize(name, by_topic.get(name) else [], top, mastery).is_current)
}

// A required topic is listed even if it has no questions, so that it keeps booking closed.
pub fn names(required: [Label], all: [Standing]) -> List<Label> {
  claim every name in required { result.has(name) }
  claim every each in all { result.has(each.topic) }
  claim every name in result { required.has(name) or all.any(each => each.topic == name) }
  claim result.all_distinct(name => name)

  // Only the questions' topics decide the order, so no answer changes it.
  claim result == without_repeats(required + all.map(each => each.topic))

  without_repeats(required + all.map(each => each.topic))
}

fn without_repeats(labels: [Label]) -> List<Label> { Set.of(labels).keys() }
