// A consumer's rank is the most important priority among its own and those of all that need it,
// directly or not. It's worked out once, and decides who may be paused for whom.

part of roster

// Gives each prerequisite the rank of the most important member that needs it, if that's higher.
fn pass_on_ranks(edit members: List<Member>) {
  proved require every at, member in members {
    every need in member.needs { need < at }
  }

  claim is_ranked(members, old members, 0)

  for at in reverse 0..members.size {
    member = members[at]
    for need in member.needs {
      invariant is_ranked(members, old members, at) and members[at] == member

      members[need].rank = min(members[need].rank, member.rank)
    }
  }
}

// The rest is only for claims.

// Whether a member's rank is its own priority or a dependent's rank, and no less important than its
// priority. Ranks follow the start order, so no dependent's is more important.
pub spec fn Roster.has_rank_from(self, at: Int, priority: Int) -> Bool {
  member = @members.get(at) else return false
  member.rank == priority
    or (member.rank < priority
      and any dependent in @members { dependent.rank == member.rank and dependent.needs.has(at) })
}

// Whether only ranks have changed, each to the more important one of a dependent from `from` on.
spec fn is_ranked(after: [Member], before: [Member], from: Int) -> Bool {
  after.size == before.size and every at, member in after {
    member == Member { ..before[at], rank: member.rank }
      and member.rank <= before[at].rank
      and (member.rank == before[at].rank or any later, dependent in after {
        later >= from and dependent.rank == member.rank and dependent.needs.has(at)
      })
  }
}
