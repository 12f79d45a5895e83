// Which ingredients are kinds of which, as cod is of fish. They're known by their keys.

pub type Groups { by_member: Map<Text, List<Text>> }

// The member's own row names the group.
pub spec fn is_kind_of(groups: Groups, member: Text, group: Text) -> Bool {
  groups.by_member.get(member) is some(above) and above.has(group)
}

pub fn Groups.new() -> Groups { Groups { by_member: Map() } }

pub fn Groups.add(edit self, member: Str, group: Str) {
  @by_member.get_or_insert(member, []).push(group)
}

// The groups that a food's own row names.
pub fn Groups.above(self, food: Str) -> [Text] {
  from self

  @by_member.get(food) else []
}

// Through any depth of groups.
pub fn Groups.is_kind_of_itself(self, food: Str) -> Bool {
  var found = Set.of(@above(food)), opened = 0
  while opened < found.size {
    found.extend(@above(found.key_at(opened)))
    opened += 1
  }

  found.has(food)
}
