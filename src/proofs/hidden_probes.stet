// A fact about counting that `take_hidden` uses.
part of hidden_probes

proof fn counts_its_members(indexes: [Size], all: [Departure], is_member: fn(Departure) -> Bool) {
  require indexes.all_distinct(index => index) and every index in indexes { index < all.size }
  require every index, each in all { indexes.has(index) == is_member(each) }
  claim indexes.size == all.count(is_member)

  counts_its_first_members(indexes, all, is_member, all.size)
}

proof fn counts_its_first_members(
  indexes: [Size],
  all: [Departure],
  is_member: fn(Departure) -> Bool,
  end: Int,
) {
  require indexes.all_distinct(index => index) and 0 <= end <= all.size
  require every index, each in all { indexes.has(index) == is_member(each) }
  claim indexes.count(index => index < end) == all[..end].count(is_member)
  decreases end

  if end > 0 { counts_its_first_members(indexes, all, is_member, end - 1) }
}
