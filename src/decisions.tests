import keys
import tasks
import server/scenarios
import server/test_db
import ./district { add_elm, add_oak, add_person, claim_periods, with_server }

with scenarios
with Keys, keys.KeyChecks = district.fake_keys()

const friday: Str = "2027-02-12"

fn confirmed_count() -> Int {
  test_db.rows("select id from entry where status = 'confirmed'").size
}

test "only the school's secretary decides, and then the entry can't be withdrawn" {
  with_server(() => {
    (oak, elm, ann) = (add_oak(), add_elm(), add_person("ann", :substitute))
    ids = claim_periods(ann, oak.teacher, friday, [1, 2])
    expect ann.confirm(ids).status() == 403 and oak.teacher.confirm(ids).status() == 403
    expect elm.secretary.confirm(ids).status() == 404 and elm.secretary.reject(ids).status() == 404
    expect oak.secretary.confirm(ids).status() == 204 and oak.secretary.confirm(ids).status() == 204
    expect confirmed_count() == 2
    expect ann.client.delete("/entries/{ids[0]}").text_at("code") == "decided"
  })
}

test "a period goes to a second substitute only once the first is rejected" {
  with_server(() => {
    (oak, ann, bo) = (add_oak(), add_person("ann", :substitute), add_person("bo", :substitute))
    anns = claim_periods(ann, oak.teacher, friday, [2, 3])
    bos = claim_periods(bo, oak.teacher, friday, [1, 2])
    expect oak.secretary.confirm(anns + bos).text_at("code") == "period_taken"
    expect confirmed_count() == 0

    expect oak.secretary.confirm(anns).status() == 204
    expect oak.secretary.confirm(bos).text_at("code") == "period_taken"
    expect oak.secretary.reject(anns[..1]).status() == 204
    expect oak.secretary.confirm(bos).status() == 204
  })
}

test "two schools' periods collide by the clock, and not by their numbers" {
  with_server(() => {
    (oak, elm, ann) = (add_oak(), add_elm(), add_person("ann", :substitute))
    expect oak.secretary.confirm(claim_periods(ann, oak.teacher, friday, [3])).status() == 204
    at_elm = claim_periods(ann, elm.teacher, friday, [1, 2, 3])
    expect elm.secretary.confirm([at_elm[0]]).text_at("code") == "two_places"
    expect elm.secretary.confirm(at_elm[1..]).status() == 204
  })
}

test "of two colliding confirmations at once, one succeeds" {
  with_server(() => {
    (oak, elm) = (add_oak(), add_elm())
    (ann, bo) = (add_person("ann", :substitute), add_person("bo", :substitute))
    first = (oak.secretary, claim_periods(ann, oak.teacher, friday, [3]))
    second = if each(true, false) {
      (oak.secretary, claim_periods(bo, oak.teacher, friday, [3]))
    } else {
      (elm.secretary, claim_periods(ann, elm.teacher, friday, [1]))
    }

    both = [first, second]
    statuses = tasks.map_index(2, i => both[i].0.confirm(both[i].1).status())
    expect statuses.sorted() == [204, 409] and confirmed_count() == 1
  })
}
