// Why the tips that a viewer is given add up to the same figures as every saved tip does.
part of week_tips

proof fn counts_every_tip(
  db: State,
  viewer: Viewer,
  week: Week,
  ids: [Text],
  tips: [FoundTip],
  person: Text,
  column: Column,
) {
  require viewer.is_supervisor or viewer.id == person
  require ids.all_distinct(id => id)
  require every id in ids { db.tips.row(id) is not none }
  require every id in ids {
    if saved_tip(db, id) is some(saved) { (saved.tip.payout is not none) == db.is_closed(week) }
  }

  require every id: Text {
    if saved_tip(db, id) is some(saved) and counts_in(db, saved, week) { ids.has(id) }
  }

  require is_permutation(tips, ids.filter_map(id => viewer.shown(db, id)))
  claim tips
      .filter(found => found.standing.payout()?.week == week)
      .sum(found => cents_from(found, person, column))
    == cents_for(db, week, person, column)

  permutation_sum(
    tips,
    ids.filter_map(id => viewer.shown(db, id)),
    found => if found.standing.payout()?.week == week {
      cents_from(found, person, column)
    } else {
      0
    },
  )
  hidden_tips_add_nothing(db, viewer, week, ids, person, column)
  sum_of_part(ids, db.tips.contents().keys(), id => cents_from_row(db, id, week, person, column))
}

proof fn hidden_tips_add_nothing(
  db: State,
  viewer: Viewer,
  week: Week,
  ids: [Text],
  person: Text,
  column: Column,
) {
  require viewer.is_supervisor or viewer.id == person
  require every id in ids {
    if saved_tip(db, id) is some(saved) { (saved.tip.payout is not none) == db.is_closed(week) }
  }

  claim ids
      .filter_map(id => viewer.shown(db, id))
      .sum(found => if found.standing.payout()?.week == week {
        cents_from(found, person, column)
      } else {
        0
      })
    == ids.sum(id => cents_from_row(db, id, week, person, column))

  if ids.size > 0 {
    hidden_tips_add_nothing(db, viewer, week, ids[..ids.size - 1], person, column)
  }
}

// A sum is the same over any part of a list that has all of the items that add something.
proof fn sum_of_part(part: [Text], whole: [Text], f: fn(Text) -> Int) {
  require part.all_distinct(id => id) and whole.all_distinct(id => id)
  require every id in part { whole.has(id) }
  require every id in whole { f(id) == 0 or part.has(id) }
  claim part.sum(f) == whole.sum(f)

  if whole.size == 0 { return }
  last = whole[whole.size - 1]
  if part.find(last) is some(at) {
    sum_of_part(part.without(at), whole[..whole.size - 1], f)
  } else {
    sum_of_part(part, whole[..whole.size - 1], f)
  }
}
