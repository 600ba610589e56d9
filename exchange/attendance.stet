// Which of a team's members have come to something that needs them all.

pub type Attendance { pub readonly is_present: List<Bool>, absent: Size }
  claim @absent == @is_present.count(is_present => not is_present)

pub fn Attendance.new(members: Size) -> Attendance {
  claim result.is_present.size == members and result.is_empty()

  Attendance { is_present: List.filled(members, false), absent: members }
}

pub spec fn Attendance.is_empty(self) -> Bool {
  every is_present in @is_present { not is_present }
}

pub spec fn Attendance.has_all_but(self, member: Int) -> Bool {
  every other, is_present in @is_present { is_present or other == member }
}

// Returns true if this member was the last. It's a bug for one to come twice.
pub fn Attendance.arrive(edit self, member: Size) -> Bool {
  require member < @is_present.size and not @is_present[member]

  claim @is_present == (old @is_present).with_item_at(member, true)
  claim result == (old self).has_all_but(member)

  @is_present[member] = true
  @absent -= 1
  @absent == 0
}

pub fn Attendance.clear(edit self) {
  claim @is_present.size == old @is_present.size and @is_empty()

  @is_present.fill(false)
  @absent = @is_present.size
}
