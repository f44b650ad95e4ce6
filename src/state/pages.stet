// Lists the prepared, stale and superseded versions, a page at a time.
part of state

pub type PageSize = Int where 1 <= it <= 1 << 30

pub fn State.prepared_after(self, last: VersionId?, limit: PageSize) -> List<VersionId> {
  claim is_page(result, @prepared_ids, last, limit)

  ids_after(@prepared_ids, last, limit)
}

pub fn State.superseded_after(self, last: VersionId?, limit: PageSize) -> List<VersionId> {
  claim is_page(result, @superseded_ids, last, limit)

  ids_after(@superseded_ids, last, limit)
}

fn ids_after<Row: Copy + Owned>(
  ids: IdTable<Row>,
  last: VersionId?,
  limit: PageSize,
) -> List<VersionId> {
  claim is_page(result, ids, last, limit)

  var walk = ids.all()
  if last is some(id) { walk = walk.after(id) }
  walk.limit(limit).keys()
}

// Like `prepared_after`, for just the versions whose age is `min_age` or more.
pub fn State.stale_after(
  self,
  min_age: Int,
  now: Moment,
  last: VersionId?,
  limit: PageSize,
) -> List<VersionId> {
  claim result.size <= limit
  claim every id in result { @is_stale(id, min_age, now) and follows(id, last) }
  claim every i in 1..result.size { follows(result[i], result[i - 1]) }
  claim every id: VersionId {
    if @is_stale(id, min_age, now) and follows(id, last) {
      result.has(id) or (result.size == limit and follows(id, result.last()))
    }
  }

  var walk = @prepared_ids.all(), page = List<VersionId>()
  if last is some(id) { walk = walk.after(id) }
  for row in take walk {
    invariant page.size < limit
    invariant every id in page { @is_stale(id, min_age, now) and follows(id, last) }
    invariant every i in 1..page.size { follows(page[i], page[i - 1]) }
    invariant every id: VersionId {
      if _rest.rows_left().get(id) is not none {
        follows(id, last) and follows(id, page.last())
      } else {
        not (@is_stale(id, min_age, now) and follows(id, last)) or page.has(id)
      }
    }

    if @age_of(row.value(), now) < min_age { continue }
    page.push(row.key())
    if page.size == limit { break }
  }

  page
}

// ## What the claims mean

// Ids are in order of key and then number, and every one follows none.
spec fn follows(id: VersionId, last: VersionId?) -> Bool {
  if last is some(earlier) { earlier < id } else { true }
}

// A page has the table's next ids after `last`, in order. It leaves one out only if it's full and
// that one follows all of it, so going on from the end of each page misses nothing.
spec fn is_page<Row: Copy + Owned>(
  page: [VersionId],
  ids: IdTable<Row>,
  last: VersionId?,
  limit: Int,
) -> Bool {
  page.size <= limit
    and (every id in page { ids.row(id) is not none and follows(id, last) })
    and (every i in 1..page.size { follows(page[i], page[i - 1]) })
    and every id: VersionId {
      if ids.row(id) is not none and follows(id, last) {
        page.has(id) or (page.size == limit and follows(id, page.last()))
      } else {
        true
      }
    }
}

spec fn State.is_stale(self, id: VersionId, min_age: Int, now: Moment) -> Bool {
  @prepared_ids.row(id) is some(prepared) and @age_of(prepared, now) >= min_age
}
