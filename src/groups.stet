// Which ingredients are kinds of which, as cod is of fish. They're known by their keys.
import graph

pub type Groups { by_member: Map<Text, List<Text>>, by_group: Map<Text, List<Text>> }
  claim every member: Text {
    every group: Text {
      is_under(@by_member, member, group) == is_under(@by_group, group, member)
    }
  }

spec fn is_under(index: Map<Text, List<Text>>, heading: Text, food: Text) -> Bool {
  index.get(heading) is some(foods) and foods.has(food)
}

// The member's own row names the group.
pub spec fn is_kind_of(groups: Groups, member: Text, group: Text) -> Bool {
  is_under(groups.by_member, member, group)
}

pub fn Groups.new() -> Groups { Groups { by_member: Map(), by_group: Map() } }

pub fn Groups.add(edit self, member: Str, group: Str) {
  @by_member.get_or_insert(member, []).push(group)
  @by_group.get_or_insert(group, []).push(member)
}

// The groups that a food's own row names.
pub fn Groups.above(self, food: Text) -> [Text] {
  from self
  claim every group: Text { result.has(group) == is_kind_of(self, food, group) }

  @by_member.get(food) else []
}

// The foods whose own rows name this one as a group.
pub fn Groups.below(self, food: Text) -> [Text] {
  from self
  claim every member: Text { result.has(member) == is_kind_of(self, member, food) }

  @by_group.get(food) else []
}

// It has the food and every group of anything in it, and nothing else.
spec fn is_lineage(groups: Groups, food: Text, found: [Text]) -> Bool {
  found.has(food)
    and (every member in found {
      every group: Text { not is_kind_of(groups, member, group) or found.has(group) }
    })
    and every at, group in found {
      group == food or any earlier in 0..at { is_kind_of(groups, found[earlier], group) }
    }
}

// The food, its groups, their groups and so on. To avoid any of these is to avoid the food.
pub fn Groups.lineage(self, food: Text) -> List<Text> {
  claim is_lineage(self, food, result)

  found = graph.reachable([food], member => copy @above(member))

  // The search is closed under `above`, which is the same as being closed under `is_kind_of`.
  prove every member in found.keys() {
    every group in @above(member) { found.has(group) }
  }

  prove every member in found.keys() {
    every group: Text { @above(member).has(group) == is_kind_of(self, member, group) }
  }

  prove every member in found.keys() {
    every group: Text { not is_kind_of(self, member, group) or found.has(group) }
  }

  found.keys()
}

pub proof fn each_group_is_found(groups: Groups, kinds: [Text]) {
  require kinds.size > 0
  require every step in 1..kinds.size { is_kind_of(groups, kinds[step - 1], kinds[step]) }
  claim groups.lineage(kinds[0]).has(kinds[kinds.size - 1])

  if kinds.size > 1 { each_group_is_found(groups, kinds[..kinds.size - 1]) }
}

// Through any depth of groups.
pub fn Groups.is_kind_of_itself(self, food: Text) -> Bool {
  @lineage(food).any(member => @above(member).has(food))
}

// These foods, and then the members of any groups among them, at any depth.
pub fn Groups.with_members(self, foods: [Text]) -> List<Text> {
  graph.reachable(foods, group => copy @below(group)).into_list()
}
