part of gaps

proof fn gap_is_whole(gaps: Gaps, gap: Pages) {
  require gaps.has(gap)
  claim not gap.is_empty() and every page in gap.first..gap.end { gaps.is_free(page) }
  claim not gaps.is_free(gap.first - 1) and not gaps.is_free(gap.end)
}

// Room that takes in a page of either block is inside the run around it. Any other is in one gap.
proof fn room_is_in_a_run(
  gaps: Gaps,
  room: Pages,
  own: Pages,
  other: Pages,
  largest: Pages,
  around_own: Pages,
  around_other: Pages,
) {
  require gaps.is_room(room, own, other)
  require every gap: Pages {
    if gaps.has(gap) { gap.count() <= largest.count() }
  }

  require around_own.covers(own) and around_other.covers(other)
  require own.is_empty()
    or not (gaps.is_open(around_own.first - 1, own, other)
      or gaps.is_open(around_own.end, own, other))
  require other.is_empty()
    or not (gaps.is_open(around_other.first - 1, own, other)
      or gaps.is_open(around_other.end, own, other))
  claim room.count() <= max(largest.count(), max(around_own.count(), around_other.count()))

  if room.is_empty() { return }
  if max(room.first, own.first) < min(room.end, own.end) { return }

  if max(room.first, other.first) < min(room.end, other.end) { return }

  prove every gap: Pages {
    if gaps.has(gap) and gap.has(room.first) {
      room.end <= gap.end and gap.count() <= largest.count()
    }
  }
}
