// Households, and the test that keeps their generations in order.
import json { Json }
import ./label { Label }

// A couple and their children. Either parent may be unknown.
pub data Household { husband: Label? = none, wife: Label? = none, children: List<Label> = [] }
  where husband is none or husband != wife, "nobody can marry themselves",
    children.size <= 30, "a household has at most 30 children"

pub Household is Json

pub fn Household.parents(self) -> List<Label> { [@husband, @wife].filter_map(parent => parent) }

pub fn Household.members(self) -> List<Label> { @parents() + @children }

pub fn Household.without(self, person: Label) -> Household {
  Household {
    husband: if @husband == person { none } else { @husband },
    wife: if @wife == person { none } else { @wife },
    children: @children.filter(child => child != person),
  }
}

// The duplicate's places go to the kept person, who mustn't be their spouse. But nobody is a child
// twice, so if the kept person is one already, the duplicate just leaves the children.
pub fn Household.merged(self, kept: Label, duplicate: Label, kept_is_child: Bool) -> Household {
  claim is_merged(self, result, kept, duplicate, kept_is_child)

  Household {
    husband: if @husband == duplicate { kept } else { @husband },
    wife: if @wife == duplicate { kept } else { @wife },
    children: if kept_is_child {
      @children.filter(child => child != duplicate)
    } else {
      @children.map(child => if child == duplicate { kept } else { child })
    },
  }
}

// Who is in a household after a merge. It doesn't say what order the children are in.
pub spec fn is_merged(
  was: Household,
  now: Household,
  kept: Label,
  duplicate: Label,
  kept_is_child: Bool,
) -> Bool {
  (if was.husband == duplicate { now.husband == kept } else { now.husband == was.husband })
    and (if was.wife == duplicate { now.wife == kept } else { now.wife == was.wife })
    and every child: Label {
      now.children.has(child)
        == ((child != duplicate and was.children.has(child))
          or (child == kept and not kept_is_child and was.children.has(duplicate)))
    }
}

pub fn Household.has_couple(self, one: Label, other: Label) -> Bool {
  (@husband == one and @wife == other) or (@husband == other and @wife == one)
}

pub fn Household.has_same_parents(self, other: Household) -> Bool {
  @husband == other.husband and @wife == other.wife
}

// A number for each person, which is lower for a parent than for their child. There are such
// numbers exactly when nobody is their own ancestor.
pub type Ranks = Map<Label, Int>

pub fn Household.is_ranked_by(self, ranks: Ranks) -> Bool {
  @children.all(child => comes_before(ranks, @husband, child) and comes_before(ranks, @wife, child))
}

fn comes_before(ranks: Ranks, parent: Label?, child: Label) -> Bool {
  elder = parent else return true
  ranks.get(elder) is some(earlier) and ranks.get(child) is some(later) and earlier < later
}

// Returns none if someone is their own ancestor.
pub fn rank(households: Map<Label, Household>) -> Ranks? {
  claim if result is some(ranks) {
    every _, household in households { household.is_ranked_by(ranks) }
  }

  ranks = propose_ranks(households)
  if households.all((_, household) => household.is_ranked_by(ranks)) { ranks } else { none }
}

// Numbers each person once their parents have numbers. Anyone in a loop is left without one.
fn propose_ranks(households: Map<Label, Household>) -> Ranks {
  var children_of = Map<Label, List<Label>>(), parents_left = Map<Label, Int>()
  for _, household in households {
    for parent in household.parents() {
      children_of.get_or_insert(parent, []).extend(household.children)
      for child in household.children { parents_left.increment(child) }
    }
  }

  var ranks = Ranks(), ready = children_of.keys().filter(person => not parents_left.has(person))
  while ready.pop() is some(person) {
    ranks[person] = ranks.size
    for child in children_of.get(person) else continue {
      parents_left[child] -= 1
      if parents_left[child] == 0 { ready.push(child) }
    }
  }

  ranks
}
