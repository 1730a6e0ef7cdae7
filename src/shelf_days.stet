// Which of a frame's records count on a day.
//
// Usually that's just those that are dated that day or earlier. But if the clock was fast and has
// been put right, a record can have a later date than the ones after it. Records still count in the
// order that they were made, so the answer is always the first few. These steps choose how many, so
// that a round is never drawn with too few shelves for its walk:
//
// 1. `end_of_last_removal`: the last removal that's dated by that day counts, and so does every
//    record before it, whatever its date.
// 2. `next_removal`: the removal after that doesn't count yet, since its shelf may be in use. So
//    nor does any record after it.
// 3. `records_by_date`: between those two there are only fittings. One more record counts for each
//    that's dated by that day.
// 4. `records_in_force`: if the day's walk was approved with more records than that, they all
//    count.
part of state

pub fn State.shelf_records_on(self, round: Round, day: Date) -> List<ShelfRecord> {
  records = @shelf_records_of(round)
  records[..records_in_force(round, @editions_of(round), records, day)]
}

fn records_in_force(round: Round, editions: [Edition], records: [ShelfRecord], day: Date) -> Int {
  claim result
    == max(spec_records_by_date(records, day), edition.shelf_record_count_on(editions, day))
  claim if always_fits(round, editions, records) {
    0 <= result <= records.size
      and spec_shelves(round, records, result) >= round.first_shelves
      and edition.walk_on(round, editions, day).size <= spec_shelves(round, records, result) * 12
  }

  (made, approved_with) =
    (records_by_date(records, day), edition.shelf_record_count_on(editions, day))
  spec settled = max(approved_with, end_of_last_removal(records, day))
  proof if settled < made { fittings_only_add(round, records, settled, made) }
  max(made, approved_with)
}

fn records_by_date(records: [ShelfRecord], day: Date) -> Int {
  claim result == spec_records_by_date(records, day)
  claim end_of_last_removal(records, day) <= result <= records.size
  claim every i in end_of_last_removal(records, day)..result { records[i].change is :fitted }

  start = end_of_last_removal(records, day)
  start + records[start..next_removal(records, start)].count(it => calendar.today(it.at) <= day)
}

// The position just after the last removal that's dated that day or earlier, or else 0.
fn end_of_last_removal(records: [ShelfRecord], day: Date) -> Int {
  claim 0 <= result <= records.size and (result == 0 or records[result - 1].is_removal_by(day))
  claim every i in result..records.size { not records[i].is_removal_by(day) }

  records.find_last_where(it => it.is_removal_by(day)).map(it => it + 1) else 0
}

// The position of the first removal from `start` on, or else the end.
fn next_removal(records: [ShelfRecord], start: Int) -> Int {
  require 0 <= start <= records.size
  claim start <= result <= records.size and records.get(result)?.change != :fitted
  claim every i in start..result { records[i].change is :fitted }

  records[start..].find_where(it => it.change is :taken_off(_)).map(it => start + it)
    else records.size
}
