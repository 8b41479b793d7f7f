// Why copies of a line pair up one to one, and so one that wasn't kept has a copy to spare.
part of alignment

proof fn rank_is_count(lines: [Str], end: Int, text: Str) {
  require 0 <= end <= lines.size
  claim rank(lines, end, text) == lines[..end].count(other => other == text)
}

proof fn rank_is_reached(lines: [Str], end: Int, text: Str, n: Int) {
  require 0 <= end <= lines.size and 0 <= n < rank(lines, end, text)
  claim any at in 0..end { lines[at] == text and rank(lines, at, text) == n }
}

proof fn pairs_once(draft: [Str], reply: [Str], i: Int, j: Int, at: Int) {
  about is_paired(draft, i, reply, at), is_paired(draft, j, reply, at)
  claim if is_paired(draft, i, reply, at) and is_paired(draft, j, reply, at) { i == j }
}

proof fn has_unexplained_copy(draft: [Str], i: Int, reply: [Str], kept: [Size?]) {
  require 0 <= i < draft.size and kept.size == draft.size and kept[i] is none
  require every j in 0..draft.size {
    if kept[j] is some(at) { is_paired(draft, j, reply, at) }
  }

  claim if reply.has(draft[i]) {
    any at in 0..reply.size {
      reply[at] == draft[i] and every j in 0..draft.size { kept[j] != some(at) }
    }
  }

  if rank(reply, reply.size, draft[i]) == rank(draft, draft.size, draft[i]) {
    rank_is_reached(reply, reply.size, draft[i], rank(draft, i, draft[i]))
    prove any at in 0..reply.size { is_paired(draft, i, reply, at) }
  }
}
