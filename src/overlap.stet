// Finds the policies that cover some damaged category in common, directly or through others.
// Policies are named by their positions in `covers`, which has each one's categories.
import ./lists { positions_of }
import ./money { Cents }

// Whether two policies' covers have a damaged category in common.
pub spec fn meet(first: [Text], second: [Text], categories: [Text], losses: [Int]) -> Bool {
  losses.size == categories.size
    and any at, name in categories { losses[at] > 0 and first.has(name) and second.has(name) }
}

// Splits the members into groups that overlap. They stay in the order in which they're given.
pub fn groups(
  members: [Int],
  covers: [[Text]],
  categories: [Text],
  losses: [Cents],
) -> List<List<Int>> {
  proved require categories.size == losses.size
  proved require every at in members { 0 <= at < covers.size and members.count_of(at) == 1 }
  claim every group in result {
    every at in group { members.has(at) and group.count_of(at) == 1 }
  }

  claim every at in members {
    any group in result { group.has(at) }
  }

  // Policies that meet are never in different groups.
  claim every number, group in result {
    every other, second in result {
      other == number or every at in group {
        every rival in second { not meet(covers[at], covers[rival], categories, losses) }
      }
    }
  }

  labels = group_labels(members, covers, categories, losses)
  members.group_by(at => labels[at]).values()
}

// Gives each policy a label, which it has in common with the others of its group.
fn group_labels(
  members: [Int],
  covers: [[Text]],
  categories: [Text],
  losses: [Cents],
) -> List<Int> {
  proved require categories.size == losses.size and every at in members { 0 <= at < covers.size }
  claim result.size == covers.size
  claim every category, name in categories {
    losses[category] == 0 or has_one_label(members, result, covers, name)
  }

  var labels = positions_of(covers.size)
  for category, name in categories {
    invariant every done in 0..category {
      losses[done] == 0 or has_one_label(members, labels, covers, categories[done])
    }

    if losses[category] == 0 { continue }
    joined = members.filter(at => covers[at].has(name)).map(at => labels[at])
    if joined.all(label => label == joined[0]) { continue }

    labels = labels.map(label => if joined.has(label) { joined[0] } else { label })
  }

  labels
}

// Whether the members that cover a category all have the same label.
spec fn has_one_label(members: [Int], labels: [Int], covers: [[Text]], name: Text) -> Bool {
  every first in members {
    every second in members {
      if covers[first].has(name) and covers[second].has(name) { labels[first] == labels[second] }
    }
  }
}
