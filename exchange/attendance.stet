// Which of a team's members have come to something that needs them all.

// The first members are bits of a word. A list is more memory to fetch from the last member's core,
// which slows a short call.
const in_word = 64

pub type Attendance {
  word: u64 = 0,
  rest: List<Bool>,
  members: Size,
  absent: Size,
  pub readonly is_present: ProofOnly<List<Bool>>,
}
  claim @is_present.size == @members and @rest.size == max(0, @members - in_word)
  claim every member, is_present in @is_present {
    is_present == if member < in_word { has_bit(@word, member) } else { @rest[member - in_word] }
  }
  claim @absent == @is_present.count(is_present => not is_present)

pub fn Attendance.new(members: Size) -> Attendance {
  claim result.is_present.size == members and result.is_empty()

  Attendance {
    rest: List.filled(max(0, members - in_word), false),
    members,
    absent: members,
    is_present: proof_only(range_list(0, members).map(_ => false)),
  }
}

pub fn Attendance.has(self, member: Size) -> Bool {
  require member < @members

  claim result == @is_present[member]

  if member < in_word { ((@word >> member) & 1) == 1 } else { @rest[member - in_word] }
}

pub spec fn Attendance.is_empty(self) -> Bool {
  every is_present in @is_present { not is_present }
}

pub spec fn Attendance.has_all_but(self, member: Int) -> Bool {
  every other, is_present in @is_present { is_present or other == member }
}

// Returns true if this member was the last. It's a bug for one to come twice.
pub fn Attendance.arrive(edit self, member: Size) -> Bool {
  require member < @members and not @has(member)

  claim @is_present == (old @is_present).with_item_at(member, true)
  claim result == (old self).has_all_but(member)

  if member < in_word { @word |= u64(1) << member } else { @rest[member - in_word] = true }
  @is_present = proof_only(@is_present.with_item_at(member, true))
  @absent -= 1
  @absent == 0
}

pub fn Attendance.clear(edit self) {
  claim @is_present.size == old @is_present.size and @is_empty()

  @word = 0
  @rest.fill(false)
  @absent = @members
  @is_present = proof_only(@is_present.map(_ => false))
}
